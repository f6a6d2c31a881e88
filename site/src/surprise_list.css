/* A strip of the wrapping paper that the surprises have in the drawing. */
.surprises {
  --gap: 1rem; padding-top: 1.9rem;
  background: repeating-linear-gradient(-45deg, #fcd116 0 0.7rem, #fde272 0.7rem 1.4rem) top / 100% 0.7rem no-repeat, var(--card);
}
.fields { display: grid; grid-template-columns: minmax(0, 3fr) minmax(0, 2fr) 4.5rem; gap: 0.6rem }
.secret { justify-content: space-between; padding-top: 1rem; border-top: 1px solid var(--border) }
