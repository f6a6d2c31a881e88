@import "stet/look";

/* The blue of the Philippine flag, on packing paper. */
@palette { color: #1d4a9e; gray: warm }

:root {
  --radius: 12px;
  --font-heading: "Iowan Old Style", "Palatino Linotype", Georgia, "DejaVu Serif", serif;
  --background: light-dark(#fdf9f1, #171411);
  --carton: light-dark(#d6a869, #8a6637);
  --carton-edge: light-dark(#b9884a, #6b4d27);
  --carton-inside: light-dark(#f6e8cf, #2e251a);
  --carton-ink: light-dark(#53340f, #fbeed8);
}

.brand > span { display: grid; line-height: 1.2; font-family: var(--font-heading) }
.brand small { font: 400 0.75rem var(--font-sans); overflow: hidden; text-overflow: ellipsis }
.emblem { width: 2.25rem; height: 2.25rem; color: var(--primary-text) }

/* Two columns, which become one on a narrow screen. */
.pair { display: grid; grid-template-columns: repeat(auto-fit, minmax(min(24rem, 100%), 1fr)); gap: 2rem; align-items: start }

/* Signing in. */
.sign-in { width: 100%; max-width: 24rem; margin-inline: auto }
.signed-out { visibility: hidden }
.sign-in-again { width: 26rem; border: 0; background: none; box-shadow: none }
.sign-in-again[open] { display: grid; gap: 1rem }
.sign-in-again > .row { order: -1 }
.sign-in-again::backdrop { background: var(--background) }
fieldset[name=code] { display: contents }
