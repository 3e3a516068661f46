.place p { margin: 0 }
.heading { display: flex; gap: 1rem; justify-content: space-between }
.next { display: grid; align-content: start; text-align: end; white-space: nowrap }
.next b { font-size: 1.5rem; line-height: 1.15 }
.next small { color: var(--muted-foreground) }
.break { display: flex; gap: 0.35rem; align-items: center }
