.cards { align-items: start; grid-template-columns: repeat(auto-fill, minmax(min(100%, 19rem), 1fr)) }
.sheet { --gap: 0.75rem; padding-top: 0.75rem; border-top: 1px solid var(--border) }
h3 { color: var(--muted-foreground); font-size: 0.875rem }
