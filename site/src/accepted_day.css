.accepted { max-width: 34rem }
.entry { padding-top: 1rem; border-top: 1px solid var(--border) }
