.album {
  display: grid; grid-template-columns: repeat(auto-fill, minmax(9.75rem, 1fr)); gap: 1.5rem 1rem;
  padding: 0; list-style: none;
}
.album li { margin: 0; break-inside: avoid }
.album a { position: relative; display: grid; gap: 0.2rem; color: inherit; text-decoration: none }
.album .mount { margin-bottom: 0.35rem; padding: 1.2rem 0; font-size: 10.5px }
.album a:hover .mount, .album a[aria-current] .mount { outline: 3px solid var(--primary); outline-offset: 2px }
.album h3 { margin: 0; font-size: 1.05rem; font-weight: 400; line-height: 1.25 }
.album .catalog-number { display: block }
.album .catalog-number::before { content: "No. " }
.album small { margin: 0; color: var(--muted-foreground); line-height: 1.35 }

.is-withdrawn :global(.stamp) { filter: grayscale(1); opacity: 0.45 }
.overprint {
  position: absolute; top: 4.6rem; justify-self: center; padding: 0.15rem 0.5rem; rotate: -14deg;
  border: 2px solid; background: #fbf3ee; color: #a32318;
  font-weight: 700; letter-spacing: 0.08em; text-transform: uppercase;
}

.features { display: block }
.features div { display: grid; grid-template-columns: 7.5rem 1fr; align-items: baseline; padding: 0.55rem 0; border-bottom: 1px solid var(--border) }
.features dt { color: var(--muted-foreground); font-weight: 400 }
.features dd { margin: 0 }

.stamp-line { display: flex; align-items: center; gap: 0.9rem; white-space: normal }
.stamp-line a { font: 700 1.05rem var(--font-heading) }
.stamp-line small { display: block; color: var(--muted-foreground); font-weight: 400 }
