.stage { display: grid; grid-template-columns: 15rem minmax(0, 1fr) 24rem; gap: 1.25rem; align-items: start }

/* The plate is half as wide again as it's high, and shouldn't outgrow the window. */
.easel { justify-self: center; width: min(100%, max(38rem, (100dvh - 19rem) * 1.45)) }

.hint { margin: 0; text-align: center }

@media (width < 78rem) {
  .stage { grid-template-columns: 15rem minmax(0, 1fr) }
  .findings { grid-column: 1 / -1 }
}

@media (width < 50rem) { .stage { grid-template-columns: minmax(0, 1fr) } }
