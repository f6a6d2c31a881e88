.figures { display: grid; flex: none; justify-items: end; line-height: 1.3; font-variant-numeric: tabular-nums }

/* This is there on every row, so that a tick doesn't move the price. */
.correction { flex: none; width: 2.25rem }
