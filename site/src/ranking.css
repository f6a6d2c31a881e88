.ranking { counter-reset: rank }
.ranking > :global(li) { padding-block: 0.5rem }
.ranking > :global(li)::before {
  counter-increment: rank; content: counter(rank);
  min-width: 1.1rem; text-align: end; color: var(--ink); font: 700 1rem var(--font-heading);
}
