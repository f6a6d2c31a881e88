.thing { display: flex; flex: 1; align-items: center; gap: 0.7rem; min-width: 0; text-align: start }
.words { display: grid; min-width: 0; line-height: 1.3; overflow-wrap: anywhere; white-space: normal }
b { font-weight: 600 }
.picture {
  display: grid; flex: none; place-items: center; width: 2.25rem; height: 2.25rem; border-radius: 0.6rem;
  background: var(--soft, var(--carton-inside)); color: var(--ink, var(--carton-ink));
}
