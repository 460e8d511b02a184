.neighbors li { align-items: start; flex-wrap: nowrap }
.about { flex: 1; min-width: 0 }
.about h3 { margin: 0; font-size: 1.05rem }
.about .badge { font-family: var(--font-sans) }
.about p { margin: 0.25rem 0 0 }
