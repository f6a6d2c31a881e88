/* This is there on every row, so that a tick doesn't move the price. */
.correction { flex: none; width: 2.25rem }

.held-off { flex-basis: 100%; margin: 0 }
