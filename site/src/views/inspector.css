.inspector { flex-direction: row; align-items: center; min-height: 4.4rem; padding-block: 0.6rem }
strong { flex: none; width: 3rem; font-size: 1.4rem }
.doses { display: flex; flex-wrap: wrap; gap: 0 1rem }
.inspector :global(.badge) { margin-inline-start: 0.5rem }
