.shelf { display: grid; gap: 0.5rem; margin-top: 0.5rem }
.cards { display: grid; grid-template-columns: repeat(auto-fill, minmax(14rem, 1fr)); gap: 0.5rem }
.recipe { display: flex; gap: 0.7rem; padding: 0.7rem; border: 1px solid var(--border); border-radius: 0.5rem; break-inside: avoid }
.picture { display: flex; flex-direction: column; align-items: center; gap: 0.3rem; min-width: 1.8rem; color: var(--primary-text) }

h3 { break-after: avoid }
h4 { margin: 0; font-size: 1em; line-height: inherit; text-wrap: wrap }
ul { margin: 0.25rem 0; padding: 0; list-style: none }
li { display: flex; align-items: baseline; gap: 0.4rem }
b { flex: none; min-width: 3.8rem; font-variant-numeric: tabular-nums }
small { display: block }
