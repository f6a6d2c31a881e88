.ranking { counter-reset: rank }
.ranking > :global(li) { padding-block: 0.5rem }
.ranking > :global(li)::before {
  counter-increment: rank; content: counter(rank);
  min-width: 1.1rem; text-align: end; color: var(--ink); font: 700 1rem var(--font-heading);
}

/* On a phone, this would otherwise leave the wish's name no room. */
@media (width < 30rem) { .badge.long { max-width: 5.25rem; height: auto; white-space: normal; text-align: center } }
