/* A stamp is measured in em, so the font size of its mount sets how large it is. */
.thumbnail { font-size: 4.5px; padding: 7px }
.both-sides { font-size: min(13px, 3.1vw); gap: 1.6em; padding: 2.2em 1.6em }

.stamp {
  position: relative; display: grid; flex: none; width: 11em; height: 13.5em; padding: 0.85em;
  grid-template: minmax(0, 1fr) / minmax(0, 1fr);
  background-color: var(--paper, #f7f2e4); print-color-adjust: exact;
}
.paper-chalky { --paper: #fff }
.paper-toned { --paper: #ecd9a8 }
.paper-pelure { --paper: #d3d3cd }
.paper-laid { background-image: repeating-linear-gradient(#0000 0 0.3em, #6b5a3026 0.3em 0.45em) }
.paper-granite {
  --paper: #e6e8ea;
  background-image: radial-gradient(#b3404088 0.07em, #0000 0.1em), radial-gradient(#3a55a888 0.07em, #0000 0.1em);
  background-size: 1.3em 1.7em, 1.9em 1.1em;
}

.holes {
  position: absolute; inset: 0; width: 100%; height: 100%; overflow: visible;
  fill: none; stroke: var(--mount); stroke-width: 4.2; stroke-linecap: round;
}

.print {
  display: flex; flex-direction: column; align-items: center; justify-content: space-between;
  padding: 0.6em 0.5em 0.4em; background: currentColor; outline: 0.08em solid #f7f2e4aa; outline-offset: -0.3em;
  font-family: var(--font-heading); font-weight: 700; line-height: 1.1; white-space: nowrap;
}
.country, .caption, .value { color: var(--paper, #f7f2e4) }
.country { font-size: 0.95em; letter-spacing: 0.08em; text-transform: uppercase }
.caption { max-width: 100%; overflow: hidden; text-overflow: ellipsis; font-size: 0.9em; font-style: italic; font-weight: 400 }
.value { font-size: 1.7em }

.vignette {
  display: grid; place-items: center; width: 6.8em; height: 5.9em; border-radius: 50%;
  background: repeating-linear-gradient(#0000 0 0.2em, #00000012 0.2em 0.28em) var(--paper, #f7f2e4);
  outline: 0.08em solid; outline-offset: -0.28em;
}
.motif { width: 3.8em; height: 3.8em; stroke-width: 1.4 }

.watermark { display: inline-grid; place-items: center }
.emblem { width: 1.15em; height: 1.15em }
.in-paper { font-size: 4.6em; color: #3b321f45 }
.in-paper .emblem { stroke-width: 1.1 }
.mark-crown_inverted, .mark-anchor_inverted { rotate: 180deg }
.mark-crown_sideways { rotate: -90deg }
.mark-unmarked { display: none }
