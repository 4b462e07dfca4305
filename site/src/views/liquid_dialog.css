.quantities { display: grid; grid-template-columns: repeat(2, minmax(0, 1fr)); gap: 1rem; align-items: start }
.delete { margin-inline-end: auto }

.colors { display: flex; flex-wrap: wrap; gap: 0.6rem }
.colors input { appearance: none; width: 1.7rem; height: 1.7rem; margin: 0; border: none; border-radius: 50%; background: currentColor; cursor: pointer }
.colors input:checked { box-shadow: 0 0 0 2px var(--popover), 0 0 0 4px currentColor }
