.spending, .paid { display: grid; gap: 0.4rem }
.paid { text-align: center }
p, .stats { margin: 0 }
.cost { font-variant-numeric: tabular-nums }
