/* This is there on every row, so that a tick doesn't move the price. */
.correction { flex: none; width: 2.25rem }
