main { max-width: 110rem; margin-inline: auto; padding: 1.25rem }
.stage-panel { margin: 0; padding: 0 }

@media (width < 50rem) { main { padding: 0.6rem } }
