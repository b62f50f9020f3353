.year { position: relative; width: 13rem; max-width: 100%; height: 0.75rem; overflow: hidden; border-radius: 3px; background: var(--muted) }
.year > span { position: absolute; inset-block: 0; min-width: 2px }
.year > .band { background: var(--tier) }
