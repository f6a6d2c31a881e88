.family-code { font: 700 1.6rem ui-monospace, monospace; letter-spacing: 0.15em; color: var(--primary-text) }
.applicants { margin-bottom: 1.25rem; padding: 0.25rem 1rem }

/* The address is all that Mama has to go by, so it wraps, and the buttons move below it. */
.applicants > li { flex-wrap: wrap }
.applicants .who { flex: 1 1 16rem }
.applicants small { white-space: normal; overflow-wrap: anywhere }

.stack.card { --gap: 0.75rem }
