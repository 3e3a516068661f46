.pay-bar { display: flex; width: 100%; height: 0.75rem }
.upright { flex-direction: column-reverse; height: 100% }
.standard { background: var(--standard-pay) }
.extra { background: var(--extra-pay) }
.legend { display: flex; flex-wrap: wrap; gap: 0.25rem 1rem; margin: 0; font-size: 0.8rem }
.legend i { display: inline-block; width: 0.7em; height: 0.7em; margin-inline-end: 0.4em; border-radius: 2px }
