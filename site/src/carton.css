.carton {
  display: grid; grid-template-columns: auto minmax(0, 1fr);
  position: relative; margin: 2.75rem 1.25rem 0; padding: 0 0.7rem;
  background: var(--carton); border-radius: 0 0 0.5rem 0.5rem;
  box-shadow: 0 1.25rem 1.5rem -1.25rem #3b240866;
  print-color-adjust: exact;
}

/* The two open flaps. */
.carton::before, .carton::after {
  content: ""; position: absolute; bottom: 100%; width: 46%; height: 2.5rem;
  background: linear-gradient(var(--carton), var(--carton-edge));
  border-radius: 0.35rem 0.35rem 0 0; transform-origin: bottom;
}
.carton::before { left: 0; transform: skewX(26deg) }
.carton::after { right: 0; transform: skewX(-26deg) }

.inside {
  grid-column: 2; display: flex; flex-direction: column-reverse; aspect-ratio: 1 / 0.92; padding: 3px; min-height: 0;
  background: var(--carton-inside); box-shadow: inset 0 0.6rem 0.9rem -0.4rem #3b240855;
}
.layer { display: flex; flex: none }

/* Each name is as tall as its layer. One whose layer is thinner than a line borrows from the others. */
.wall, .names { display: flex; flex-direction: column-reverse }
.wall { max-width: 4.5rem; margin-inline: -0.3rem 0.2rem; padding-block: 3px }
.names > div {
  display: flex; flex-basis: 0; align-items: center; justify-content: end; padding: 1.5px 0.5rem 1.5px 0;
  background: linear-gradient(var(--solid), var(--solid)) right / 4px calc(100% - 3px) no-repeat;
  color: var(--carton-ink); font-size: 0.75rem; font-weight: 700; line-height: 1.15;
}
.names span { overflow: hidden; text-overflow: ellipsis; white-space: nowrap }

.parcel { position: relative; container-type: size }
.parcel > div {
  position: absolute; inset: 1.5px; overflow: hidden; padding: 2px; border-radius: 0.4rem;
  display: flex; flex-direction: column; align-items: center; justify-content: center; gap: 0.15rem;
  background: var(--soft); color: var(--ink); box-shadow: inset 0 0 0 1.5px var(--edge);
  font-size: 0.72rem; font-weight: 600; line-height: 1.15; text-align: center;
}
.parcel :global(svg) { flex: none; width: clamp(1rem, 28cqmin, 1.75rem); height: auto }
.bought > div { background: var(--solid); color: white; box-shadow: none }
.wrapped { width: 100% }
.wrapped > div {
  flex-direction: row; gap: 0.4rem; color: #4d3500; font-size: 0.85rem;
  background: repeating-linear-gradient(-45deg, #fcd116 0 0.7rem, #fde272 0.7rem 1.4rem);
}

/* A flat parcel has its name beside its picture. A small one drops the name, and a tiny one both. */
@container (height < 3rem) { .parcel > div { flex-direction: row; gap: 0.35rem; padding-block: 0 } }
@container (width < 4.2rem) or ((height < 3rem) and (width < 8rem)) { .parcel span { display: none } }
@container (width < 1.4rem) or (height < 1.05rem) { .parcel > div > :global(*) { display: none } }

.stamp { grid-column: 1 / -1; display: flex; justify-content: space-between; margin: 0; padding: 0.6rem 0.2rem; color: var(--carton-ink) }
.stamp b { letter-spacing: 0.2em; text-transform: uppercase }
