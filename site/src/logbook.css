.blank { align-items: center; padding-block: 5rem; text-align: center }
.totals { display: grid; grid-template-columns: repeat(auto-fit, minmax(9rem, 1fr)); margin: 0 }
dt { color: var(--muted-foreground) }
dd { margin: 0; font: 1.8rem var(--font-heading) }
