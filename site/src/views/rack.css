.rack { display: grid; grid-template-columns: repeat(auto-fill, minmax(3rem, 1fr)); gap: 0.4rem 0.15rem }
.slot { display: grid; justify-items: center; gap: 0.15rem; padding: 0.4rem 0 0.2rem; border-radius: 0.4rem; outline-offset: -2px }
.source { outline: 2px dashed var(--ring) }
.target { outline: 2px solid var(--ring); background: var(--selected) }
