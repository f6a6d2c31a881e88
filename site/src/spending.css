.spending, .paid { display: grid; gap: 0.4rem }
p, .stats, .cost { margin: 0 }

/* The three figures share a line on a phone, unless they're very long. */
.stats { display: flex; flex-wrap: wrap; gap: 0.5rem 1rem }
.stats > div { flex: 1 1 auto }
.stats dd { font-size: 1.4rem }
