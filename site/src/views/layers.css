aside.panel { padding: 0.75rem 0.5rem }
section + section { padding-top: 0.75rem; border-top: 1px solid var(--border) }
header { display: flex; align-items: center; margin-bottom: 0.25rem }
h2 { flex: 1 }
h2, p { padding-inline: 0.5rem }

.concealed .liquid { opacity: 0.55 }
.liquid { display: flex; flex: 1; align-items: center; min-width: 0; padding-inline-end: 0.2rem; border-radius: 0.5rem }
.liquid:hover { background: var(--muted) }
.liquid.chosen { background: var(--selected); box-shadow: inset 0 0 0 1px var(--ring) }

/* A reagent's row is drawn by extra/sortable, and should look like the others. */
section :global(ul) { gap: 0 }
section :global(li) { flex-direction: row-reverse; gap: 0; padding: 0; border: none }

.pick { display: flex; flex: 1; justify-content: start; align-items: center; gap: 0.6rem; min-width: 0; padding: 0.4rem 0.5rem; background: none; text-align: start }
.pick strong, .pick small { display: block; line-height: 1.3 }
