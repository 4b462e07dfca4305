header { display: flex; flex-wrap: wrap; align-items: center; gap: 0 1rem; padding-inline: 1.25rem; border-bottom: 1px solid var(--border); background: var(--card) }
.naming, .commands { display: flex; flex: 1; align-items: center; gap: 0.25rem; padding-block: 0.6rem }
.commands { justify-content: end }
h1 { flex: none; margin: 0 }
img { display: block; width: 2rem }

input { width: 100%; max-width: 22rem; background: none; box-shadow: none; font-size: 1.05rem; font-weight: 600; text-overflow: ellipsis }
input:not(:hover, :focus) { border-color: transparent }

.stages { align-self: stretch; justify-content: center; margin: 0; border: none; box-shadow: none }
.stages :global([role=tab]) { height: auto; min-height: 2.6rem; padding-inline: 0.4rem; font-weight: 600 }
.ordinal { display: inline-grid; place-items: center; width: 1.4rem; height: 1.4rem; border-radius: 50%; background: var(--accent); font-size: 0.75rem }
.ordinal::before { content: attr(data-number) }
:global([aria-selected=true]) .ordinal { background: var(--primary); color: var(--primary-foreground) }

@media (width < 50rem) {
  .stages { order: 1; width: 100% }
  header { gap: 0; padding-inline: 0.6rem }
  .naming { flex-basis: 100%; padding-bottom: 0 }
  .commands { justify-content: space-between; gap: 0; padding-block: 0.2rem 0 }
}
