header { display: flex; flex-wrap: wrap; align-items: center; gap: 0 1rem; padding-inline: 1.25rem; border-bottom: 1px solid var(--border); background: var(--card) }
.naming, .commands { display: flex; flex: 1; align-items: center; gap: 0.25rem; padding-block: 0.6rem }
.commands { justify-content: end }
h1 { flex: none; margin: 0 }
img { display: block; width: 2rem }

input { width: 100%; max-width: 22rem; background: none; box-shadow: none; font-size: 1.05rem; font-weight: 600; text-overflow: ellipsis }
input:not(:hover, :focus) { border-color: transparent }

@media (width < 50rem) {
  header { gap: 0; padding-inline: 0.6rem }
  .commands { flex: none; gap: 0 }
}
