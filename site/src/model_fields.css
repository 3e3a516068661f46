.pair { display: grid; grid-template-columns: 1fr 1fr; gap: 0.75rem }
.preview { align-self: start; padding: 1rem; border-radius: var(--radius); background: var(--muted) }
