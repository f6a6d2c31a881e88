.price { gap: 0.25rem; justify-items: end }
.price :global(input) { width: 6.75rem; text-align: end; scroll-margin-block: 6rem }
.price :global(small) { max-width: 12rem; white-space: normal }
