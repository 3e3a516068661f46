.cheapest { align-items: center; border-color: color-mix(in srgb, var(--success) 45%, var(--border)) }
.cheapest h2 { margin-block: 0.4rem 0.2rem; font-size: 1.5rem }
.workings { display: grid; gap: 0.25rem; font-variant-numeric: tabular-nums }
.worker + .badge { margin-inline-start: 0.25rem }
