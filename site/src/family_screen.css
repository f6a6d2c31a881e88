.family-code { font: 700 1.6rem ui-monospace, monospace; letter-spacing: 0.15em; color: var(--primary-text) }
