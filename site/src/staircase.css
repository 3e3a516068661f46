.staircase { display: flex; flex-wrap: wrap; gap: 3px; margin: 0; padding: 0; list-style: none }
li { flex: 1 1 0; min-width: min-content; margin: 0; text-align: center; font-variant-numeric: tabular-nums }
.well { display: flex; align-items: end; height: 8rem; padding-top: 1.6rem }
.bar { display: flow-root; position: relative; width: 100%; border-radius: 4px 4px 0 0; background: var(--standard-pay) }
.extra { position: absolute; inset: 0 0 auto; border-radius: inherit; background: var(--extra-pay) }
.rate { display: block; height: 1.5em; margin-top: -1.5em; line-height: 1.5; font-size: 0.875rem; font-weight: 600 }
.range { display: block; padding-top: 0.25rem; color: var(--muted-foreground) }

.done { position: absolute; inset: 0 auto 0 0; background: color-mix(in srgb, var(--card) 72%, transparent) }
.staircase:has([aria-current]) li:not([aria-current]) .rate { color: var(--muted-foreground); font-weight: 400 }
[aria-current] .range { color: var(--foreground); font-weight: 600 }
[aria-current] .done::after { content: ""; position: absolute; inset: 0 -3px 0 auto; width: 3px; border-radius: 2px; background: var(--foreground) }

/* Seven steps fit on a phone, unless their rates are so long that they need a second row. */
.staircase:has(li:nth-child(6)) :is(.rate, .range) { font-size: 0.7rem }
