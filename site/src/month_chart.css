figure { --gap: 0.5rem; margin-inline: 0 }
.month-chart { display: flex; gap: 0.4% }
.day { display: grid; flex: 1 1 0; grid-template: 8rem auto / 100%; min-width: 0 }
.day small { display: flex; justify-content: center; padding-top: 0.2rem; border-top: 1px solid var(--border); color: var(--muted-foreground); font-size: 0.7rem }
.waiting :global(.pay-bar) { opacity: 0.45 }

@media (width < 48rem) {
  .day:not(:nth-child(5n)) small { color: transparent }
}
