.receipt { display: grid; gap: 0.75rem; font-variant-numeric: tabular-nums }
.line { display: grid; gap: 0.25rem }
p { margin: 0 }
.sum { display: flex; flex-wrap: wrap; gap: 0 0.75rem; align-items: baseline }
.sum > :last-child { margin-inline-start: auto; white-space: nowrap }
.model b { overflow-wrap: anywhere }
.step { min-width: 5.25rem }
.step::before { content: ""; display: inline-block; width: 0.6em; height: 0.6em; margin-inline-end: 0.5em; border-radius: 2px; background: var(--standard-pay) }
.learning .step::before { background: var(--extra-pay) }
.break { display: flex; gap: 0.35rem; align-items: center }
.total { padding-top: 0.6rem; border-top: 1px solid var(--border) }
.total b { font-size: 1.35rem }
.total + small { margin-top: -0.7rem; text-align: end }
