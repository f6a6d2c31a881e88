.held-off { flex-basis: 100%; margin: 0 }
