@import "stet/look";

/* The build works out the page's colors from this one. `stet doc PAGE-PARTS.look` has the other settings, and the classes. */
@palette { color: #1f4e6b; gray: warm }

:root {
  --radius: 6px;
  --font-heading: "Iowan Old Style", "Palatino Linotype", Palatino, Georgia, "Liberation Serif", serif;
  --background: light-dark(#faf7f0, #171614);
}

h1 { font-size: 2.1rem }
h2 { font-size: 1.35rem }
h1, h2, h3, p, dd { overflow-wrap: anywhere }
.brand { font-family: var(--font-heading); font-size: 1.15rem }
.columns { align-items: start }

.sign-in { width: 100%; max-width: 24rem; margin-inline: auto }
.sign-in-dialog { width: 24rem; padding: 0; border: 0 }
.signed-out { visibility: hidden }
.sign-in-again { width: 26rem; border: 0; background: none; box-shadow: none }
.sign-in-again[open] { display: grid; gap: 1rem }
.sign-in-again > .row { order: -1 }
.sign-in-again::backdrop { background: var(--background) }
fieldset[name=code] { display: contents }
