header input { width: auto }
.week { display: grid; grid-template-columns: repeat(7, 1fr); gap: 0.35rem }
.week a { display: grid; gap: 0.1rem; justify-items: center; padding: 0.5rem 0; border: 1px solid var(--border); border-radius: var(--radius); color: inherit; text-decoration: none }
.week a:hover { background: var(--muted) }
.week a[aria-current] { border-color: var(--primary); box-shadow: 0 0 0 1px var(--primary) }
.week b { font-size: 1.15rem }
.state { display: flex; gap: 0.25rem; align-items: center }
