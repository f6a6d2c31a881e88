.thing { display: flex; flex: 1; align-items: center; gap: 0.7rem; min-width: 0; text-align: start }
.words { display: grid; min-width: 0; line-height: 1.3; overflow-wrap: anywhere; white-space: normal }
b { font-weight: 600 }
small { color: var(--muted-foreground) }
.picture > :global(svg) { width: 1.25rem; height: 1.25rem }
.picture {
  display: grid; flex: none; place-items: center; width: 2.25rem; height: 2.25rem; border-radius: 0.6rem;
  background: var(--soft, var(--carton-inside)); color: var(--ink, var(--carton-ink));
}
.figures { display: grid; flex: none; justify-items: end; line-height: 1.3; font-variant-numeric: tabular-nums }

.gifts { display: flex; flex-wrap: wrap; gap: 0.4rem; margin: 0; padding: 0; list-style: none }
.gifts li {
  display: flex; align-items: center; gap: 0.35rem; margin: 0; padding: 0.25rem 0.65rem; border-radius: 1rem;
  background: var(--soft); color: var(--ink); font-size: 0.85rem; overflow-wrap: anywhere;
}
.gifts .bought { background: var(--solid); color: white; print-color-adjust: exact }
