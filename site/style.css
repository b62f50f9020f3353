@import "stet/look";

@palette { color: #7a3e9d; gray: warm }

:root { --font-heading: "Iowan Old Style", Charter, Georgia, serif }

/* Each tier has one color wherever it's drawn, and a shade of it for text. */
:root {
  --premium-text: light-dark(#84520a, #f3c876);
  --basic-text: light-dark(#17606b, #8bd5df);
}
.tier-premium { --tier: light-dark(#d9921a, #e9ae45); --tier-text: var(--premium-text) }
.tier-basic { --tier: light-dark(#2f8f9d, #4fb3c1); --tier-text: var(--basic-text) }
.tier-none { --tier: var(--muted-foreground); --tier-text: var(--foreground) }
.badge.tier { color: var(--tier-text); background: color-mix(in oklab, var(--tier) 18%, var(--card)) }

/* A break is hatched wherever it's drawn. */
.pause {
  min-width: 2px;
  background: repeating-linear-gradient(135deg, color-mix(in oklab, var(--muted-foreground) 35%, transparent) 0 2px, transparent 0 6px);
}

/* A name or a note may have no space to wrap at. In a table, give its column the class `wrap`. */
h1, h2, hgroup, .list small, .wrap { overflow-wrap: anywhere }
.brand > span, .me > .wide-only { overflow: hidden; text-overflow: ellipsis; white-space: nowrap }
.brand { flex-shrink: 1; min-width: 0 }
.brand ~ * { flex-shrink: 0 }
.me > .wide-only { max-width: 10rem }

.two-lines { display: grid; padding-block: 0.25rem; overflow-wrap: anywhere }
.two-lines > :is(a, b) { font-weight: 600 }
.two-lines small { font-weight: 400; color: var(--muted-foreground) }
.me { display: flex; align-items: center; gap: 0.5rem; color: inherit; text-decoration: none }
dialog.roomy { width: 34rem }
.field-grid { display: grid; grid-template-columns: repeat(2, minmax(0, 1fr)); align-items: start; gap: 1rem }
dialog form > p { margin-block: 0 }
.presets { --gap: 0.375rem }
.short-form { max-width: 30rem }

.sign-in { width: 100%; max-width: 24rem; margin-inline: auto }
.sign-in button { width: 100% }
.sign-in a { justify-self: center }
.signed-out { visibility: hidden }
.sign-in-again { width: 26rem; border: 0; background: none; box-shadow: none }
.sign-in-again[open] { display: grid; gap: 1rem }
.sign-in-again > .row { order: -1 }
.sign-in-again::backdrop { background: var(--background) }
fieldset[name=code] { display: contents }

.porch { padding-top: min(12vh, 6rem) }
.refusal { display: grid; justify-items: center; gap: 1rem; padding: 4rem 1rem; text-align: center }

/* On a phone, this keeps a toast clear of the bar along the bottom. */
@media (width < 40rem) { .toasts { --toasts-inset: auto 1rem 4.5rem auto } }
