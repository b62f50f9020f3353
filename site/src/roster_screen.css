.groups { display: grid; grid-template-columns: repeat(5, minmax(0, 1fr)); gap: 0.75rem }
.groups > button {
  display: grid;
  justify-content: start;
  gap: 0.125rem;
  padding: 0.875rem 1rem;
  border: 1px solid var(--border);
  border-radius: calc(var(--radius) + 4px);
  background: var(--card);
  text-align: start;
}
.groups > button[aria-pressed=true] { border-color: var(--primary); box-shadow: 0 0 0 1px var(--primary) }
.groups span { font-size: 0.8125rem; color: var(--muted-foreground); white-space: nowrap }
.groups b { font: 700 1.75rem / 1.2 var(--font-heading) }
.group-premium b { color: var(--premium-text) }
.group-basic b { color: var(--basic-text) }

@media (width < 48rem) {
  .groups { display: flex; gap: 0.5rem; padding: 1px; overflow-x: auto }
  .groups > button { flex: none; width: auto; padding: 0.5rem 0.75rem }
}
