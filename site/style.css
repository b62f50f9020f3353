@import "stet/look";

@palette { color: #7a3e9d; gray: warm }

:root { --font-heading: "Iowan Old Style", Charter, Georgia, serif }

.me { display: flex; align-items: center; gap: 0.5rem; color: inherit; text-decoration: none }
.short-form { max-width: 30rem }

.sign-in { width: 100%; max-width: 24rem; margin-inline: auto }
.signed-out { visibility: hidden }
.sign-in-again { width: 26rem; border: 0; background: none; box-shadow: none }
.sign-in-again[open] { display: grid; gap: 1rem }
.sign-in-again > .row { order: -1 }
.sign-in-again::backdrop { background: var(--background) }
fieldset[name=code] { display: contents }

.porch { padding-top: min(12vh, 6rem) }
.welcome { display: grid; justify-items: center; gap: 0.75rem; text-align: center }
.welcome h1 { font-size: 2.25rem }
.welcome svg { width: 2.5rem; height: 2.5rem; color: var(--primary-text) }
