.summary { display: flex; flex-wrap: wrap; gap: 1rem }
.eyebrow { font-size: 0.8125rem; font-weight: 600; color: var(--muted-foreground) }

.standing {
  flex: 3 1 30rem;
  display: flex;
  flex-wrap: wrap;
  justify-content: space-between;
  gap: 1.25rem 2rem;
  border-color: color-mix(in oklab, var(--tier) 40%, var(--card));
  background: linear-gradient(120deg, color-mix(in oklab, var(--tier) 18%, var(--card)), var(--card));
}
.standing > div { display: grid; align-content: start; gap: 0.375rem }
.standing > div:first-child { flex: 1 1 14rem }
.standing h2 { display: flex; align-items: center; gap: 0.625rem; margin: 0; color: var(--tier-text) }
.standing h2 :global(svg) { width: 1.75rem; height: 1.75rem }
.standing h2, .last-day strong { font: 700 1.875rem / 1.2 var(--font-heading) }

.ledger { flex: 1 1 17rem; display: grid; align-content: space-between; gap: 0.75rem }
.shares { display: flex; height: 0.625rem; overflow: hidden; border-radius: 1rem }
dl { display: flex; justify-content: space-between; gap: 1rem; margin: 0 }
dt { display: flex; align-items: center; gap: 0.375rem; font-size: 0.8125rem; color: var(--muted-foreground) }
dd { margin: 0; font-size: 1.375rem; font-weight: 600; font-variant-numeric: tabular-nums }
i { width: 0.625rem; height: 0.625rem; border-radius: 50% }
.used { background: color-mix(in oklab, var(--muted-foreground) 45%, var(--card)) }
.waiting { background: var(--primary) }
.canceled { background: var(--destructive) }
