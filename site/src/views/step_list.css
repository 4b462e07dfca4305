ol { max-height: max(20rem, 100dvh - 11rem); margin: 0 -0.5rem; padding: 0; overflow-y: auto; list-style: none }
li { margin: 0 }
button { display: flex; justify-content: start; align-items: start; gap: 0.6rem; width: 100%; height: auto; padding: 0.45rem 0.5rem; border-radius: 0.4rem; text-align: start; white-space: normal }
button:hover { background: var(--muted) }
button[aria-current=true] { background: var(--selected); box-shadow: inset 0 0 0 1px var(--ring) }
.done { color: var(--muted-foreground) }
.ordinal { flex: none; width: 1.5rem; text-align: end }
