.price { gap: 0.25rem; justify-items: end }
.price :global(input) { width: 6.75rem; text-align: end }
.price :global(small) { max-width: 12rem; white-space: normal }
