.list > li { display: grid; grid-template-columns: minmax(0, 1fr); gap: 0.4rem }
.line { display: flex; align-items: center; justify-content: space-between; gap: 0.8rem }

/* The reason lines up with the name above it. */
.choice { flex-wrap: wrap; padding-inline-start: 2.95rem }
