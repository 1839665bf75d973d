.blank { align-items: center; padding-block: 5rem; text-align: center }
.totals { display: grid; grid-template-columns: 1fr 1fr; align-content: start; margin: 0 }
dt { color: var(--muted-foreground) }
dd { margin: 0; font: 1.8rem var(--font-heading) }
.summary { display: grid; grid-template-columns: minmax(0, 1fr) 22rem; gap: 1rem }
.signals :global(:is(thead, th, tr)) { --row-background: var(--card); background: var(--card) }
.as-played small { display: block; max-width: 16rem; color: var(--muted-foreground); white-space: normal }

@media (max-width: 52rem) {
  .summary { grid-template-columns: minmax(0, 1fr) }
}
