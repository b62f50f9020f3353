.welcome { display: grid; justify-items: center; gap: 0.75rem; max-width: 24rem; margin-inline: auto; text-align: center }
.welcome h1 { margin: 0; font-size: 2.25rem }
.welcome p { margin: 0 }
.welcome > :global(svg) { width: 2.5rem; height: 2.5rem; color: var(--primary-text) }
.ribbon { display: grid; grid-template-columns: 2fr 3fr 5fr; gap: 2px; width: 100%; margin-block: 0.5rem }
.ribbon i { height: 0.75rem; border-radius: 3px; background: var(--tier) }
