.alone { max-width: 40rem; margin-inline: auto }
.next { display: flex; flex-wrap: wrap; align-items: center; justify-content: end; gap: 0.5rem }
.next button { min-height: 3rem; padding-inline: 1.3rem }
.instruction { display: grid; flex: 1 1 16rem; align-content: center; min-height: 4.8rem }
.large { font-size: 1.25rem; line-height: 1.35 }
progress { width: 100% }

@media (width < 36rem) {
  .instruction { flex-basis: 100% }
  .next .primary { flex: 1 }
}
