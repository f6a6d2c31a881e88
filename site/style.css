@import "stet/look";

/* The blue of the Philippine flag, on packing paper. */
@palette { color: #1d4a9e; gray: warm }

:root {
  --radius: 10px;
  --font-size: 0.9375rem;
  --font-heading: "Iowan Old Style", "Palatino Linotype", Georgia, "DejaVu Serif", serif;
  --background: light-dark(#fdf9f1, #171411);
  --carton: light-dark(#d6a869, #8a6637);
  --carton-edge: light-dark(#b9884a, #6b4d27);
  --carton-inside: light-dark(#f6e8cf, #2e251a);
  --carton-ink: light-dark(#53340f, #fbeed8);
}

.brand > span { display: grid; line-height: 1.2; font-family: var(--font-heading) }
.brand small { font: 400 0.75rem var(--font-sans); overflow: hidden; text-overflow: ellipsis }
.alert { max-width: none }

/* A name may be one long word. */
h1, h2, p { overflow-wrap: anywhere }

button[aria-pressed=true] { background: var(--selected); color: var(--primary-text); box-shadow: inset 0 0 0 1.5px currentColor }
.emblem { width: 2.25rem; height: 2.25rem; color: var(--primary-text) }

/* Two columns, which become one on a narrow screen. */
.pair { display: grid; grid-template-columns: repeat(auto-fit, minmax(min(24rem, 100%), 1fr)); gap: 2rem; align-items: start }
progress + .pair { margin-top: 1.75rem }

/* A heading and what belongs to it. */
.part { display: grid; grid-template-columns: minmax(0, 1fr); gap: 0.6rem }
.part > * { margin: 0 }

/* Each child has a color, which goes by the order that they joined. */
.kin {
  --hue: 70;
  --soft: light-dark(oklch(0.93 0.045 var(--hue)), oklch(0.32 0.06 var(--hue)));
  --edge: light-dark(oklch(0.8 0.09 var(--hue)), oklch(0.45 0.09 var(--hue)));
  --solid: oklch(0.52 0.14 var(--hue));
  --ink: light-dark(oklch(0.4 0.11 var(--hue)), oklch(0.88 0.07 var(--hue)));
}
.kin-0 { --hue: 20 }
.kin-1 { --hue: 250 }
.kin-2 { --hue: 160 }
.kin-3 { --hue: 310 }
.kin-4 { --hue: 205 }
.kin-5 { --hue: 50 }
.kin-6 { --hue: 130 }
.kin-7 { --hue: 350 }
.kin-8 { --hue: 280 }
.kin-9 { --hue: 100 }
.kin-10 { --hue: 180 }
.kin-11 { --hue: 230 }

/* A card with what one child has in a box. */
.share { display: grid; gap: 0.7rem; padding: 1rem 1.15rem }
.share > header { display: flex; align-items: baseline; gap: 0.75rem; margin: 0 }
.share h2 { margin: 0; color: var(--ink) }
.share p { margin: 0 }
.liters { white-space: nowrap; font-variant-numeric: tabular-nums }

/* A row that can be ticked by pressing anywhere on it. */
.tick { display: flex; flex: 1; align-items: center; gap: 0.8rem; min-width: 0; cursor: pointer }
.tick > input { flex: none; width: 1.3rem; height: 1.3rem; margin: 0 }

/* Signing in. */
.sign-in { width: 100%; max-width: 24rem; margin-inline: auto }
.signed-out { visibility: hidden }
.sign-in-again #notices { visibility: hidden }  /* One may name a surprise. */
.sign-in-again { width: 26rem; border: 0; background: none; box-shadow: none }
.sign-in-again[open] { display: grid; gap: 1rem }
.sign-in-again > .row { order: -1 }
.sign-in-again::backdrop { background: var(--background) }
fieldset[name=code] { display: contents }
