.totals { display: grid; grid-template-columns: repeat(3, 1fr); margin: 0.5rem 1.25rem 0; text-align: center }
.totals > div + div { border-inline-start: 1px solid var(--border) }
dt { color: var(--muted-foreground); font-weight: 400 }
dd { margin: 0; font: 700 1.5rem var(--font-heading) }
