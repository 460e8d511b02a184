.record, ol { display: grid; gap: 0.6rem }
ol { margin: 0; padding: 0; list-style: none }
li { margin: 0; padding-inline-start: 0.75rem; border-inline-start: 3px solid var(--border) }
p { margin: 0 }
.first-sent { font-size: 0.875rem }
