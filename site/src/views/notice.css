.notice { display: flex; gap: 0.6rem; padding: 0.7rem 0.8rem; border-radius: 0.5rem; break-inside: avoid }
.notice > :global(svg) { flex: none; margin-top: 0.2rem; color: var(--tone) }
.notice > div { display: grid; justify-items: start; gap: 0.3rem }
.notice :global(button) { background: var(--card) }
strong { color: var(--tone) }

.is-warning { --tone: var(--warning); background: var(--warning-soft) }
.is-danger { --tone: var(--destructive); background: var(--destructive-soft) }
