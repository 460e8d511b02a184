@import "stet/look";

/* The build works out the page's colors from this one. `stet doc PAGE-PARTS.look` has the other settings, and the classes. */
@palette { color: #1f4e6b; gray: warm }

:root {
  --radius: 6px;
  --font-heading: "Iowan Old Style", "Palatino Linotype", Palatino, Georgia, "Liberation Serif", serif;
  --background: light-dark(#faf7f0, #171614);
}

h1, h2, h3 { font-family: var(--font-heading); letter-spacing: -0.01em }
figcaption { margin-top: 0.4rem; color: var(--muted-foreground); font-size: 0.8rem }
h1 { font-size: 2.1rem }
h2 { font-size: 1.35rem }
h1, h2, h3, p, dd { overflow-wrap: anywhere }
.brand { font-family: var(--font-heading); font-size: 1.15rem }
mark { font-weight: 600 }
.stack.roomy { gap: 1.5rem }
@media (max-width: 30rem) {
  h1 { font-size: 1.75rem }
  .brand { font-size: 0.95rem; line-height: 1.1 }
}
main > form.card { max-width: 28rem }
.columns { align-items: start }

.sign-in { width: 100%; max-width: 24rem; margin-inline: auto }
.sign-in-dialog { width: 24rem; padding: 0; border: 0 }
.signed-out { visibility: hidden }
.sign-in-again { width: 26rem; border: 0; background: none; box-shadow: none }
.sign-in-again[open] { display: grid; gap: 1rem }
.sign-in-again > .row { order: -1 }
.sign-in-again::backdrop { background: var(--background) }
fieldset[name=code] { display: contents }

/* The black card that stamps are shown on. It's the same in light and dark. */
.mount {
  --mount: #262626;
  display: flex; flex: none; justify-content: center; border-radius: var(--radius);
  background: var(--mount); print-color-adjust: exact;
}

.catalog-number { color: var(--primary-text); font-weight: 700; margin-inline-end: 0.15em }
.written { white-space: pre-line; overflow-wrap: anywhere }

/* A stamp's sketch, with what's known of it alongside. */
.specimen { display: grid; grid-template-columns: minmax(0, 1fr); gap: 2rem; align-items: start }
@media (min-width: 56rem) { .specimen { grid-template-columns: 23rem minmax(0, 1fr) } }

/* Each verdict and outcome has its own ink, in a callout or a badge. */
.callout, .inked { --ink: var(--primary-text); background: color-mix(in oklab, var(--ink) 9%, var(--card)) }
.is-new_stamp, .is-accepted { --ink: light-dark(#1d6b3f, #86d6a5) }
.is-new_variety { --ink: light-dark(#6b3a94, #cfaaf0) }
.is-withdrawn, .is-declined { --ink: light-dark(#a32318, #f59d92) }
.inked, .callout h2 { color: var(--ink) }

.callout {
  display: grid; gap: 0.35rem; padding: 1rem 1.25rem; border-radius: var(--radius);
  border: 1px solid color-mix(in oklab, var(--ink) 35%, transparent);
}
.callout > * { margin: 0 }

/* A list whose rows each begin with a thumbnail. */
.illustrated li { align-items: start; flex-wrap: nowrap }
.illustrated li > :last-child { flex: 1; min-width: 0 }
.illustrated h3 { margin: 0; font-size: 1.05rem }
.illustrated p { margin: 0.25rem 0 0 }
.illustrated .badge { font-family: var(--font-sans) }
