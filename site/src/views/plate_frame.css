.plate {
  display: grid;
  grid-template-columns: 4.5% minmax(0, 1fr);
  padding: 1% 2.4% 2.4% 1%;
  border: 1px solid var(--plastic-edge);
  border-radius: 2rem 0.9rem 0.9rem 0.9rem;
  background: var(--plastic);
  box-shadow: 0 4px 0 var(--plastic-edge), 0 14px 28px -12px #0004;
  user-select: none;
}

.numbers, .plate > :global(.wells) { display: grid; grid-template-columns: repeat(12, minmax(0, 1fr)) }
.numbers { min-height: 1.75rem }
.letters { display: grid; grid-template-rows: repeat(8, minmax(0, 1fr)) }
.heading { display: grid; place-items: center; color: var(--muted-foreground); font-weight: 600 }
