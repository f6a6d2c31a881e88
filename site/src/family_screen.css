.family-code { font: 700 1.6rem ui-monospace, monospace; letter-spacing: 0.15em; color: var(--primary-text) }
.applicants { margin-bottom: 1.25rem; padding: 0.25rem 1rem }
.stack.card { --gap: 0.75rem }
