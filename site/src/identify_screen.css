.results { transition: opacity 150ms 150ms }
.results[aria-busy=true] { opacity: 0.5 }
.verdict { display: grid; grid-template-columns: repeat(auto-fit, minmax(min(21rem, 100%), 1fr)); gap: 1rem }
.verdict :global(.callout) { align-content: center }
.verdict :global(h2) { font-size: 1.8rem }
