label[for] { margin-bottom: 0.4rem }
div > :global(input), input { width: 100% }
fieldset small { color: var(--muted-foreground) }
label[for], legend { font-weight: 600 }
fieldset { display: grid; gap: 0.5rem; margin: 0; padding: 0; border: 0 }
fieldset > * { margin: 0 }

.pair { display: grid; grid-template-columns: 1fr 1fr; gap: 0.75rem }
.pair label { margin: 0 }

.choices { display: flex; flex-wrap: wrap; gap: 0.4rem }
.choices label {
  position: relative; display: flex; align-items: center; gap: 0.4rem; margin: 0; padding: 0.4rem 0.7rem;
  border: 1px solid var(--input); border-radius: var(--radius); font-weight: 400;
}
.choices input { position: absolute; inset: 0; height: 100%; margin: 0; opacity: 0; cursor: pointer }
.choices label:has(:checked) { border-color: var(--primary); background: var(--primary); color: var(--primary-foreground) }
.choices label:has(:focus-visible) { outline: 2px solid var(--ring); outline-offset: 2px }
