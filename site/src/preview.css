.preview {
  display: grid;
  grid-template-columns: auto minmax(0, 1fr) auto;
  align-items: center;
  gap: 0.5rem 0.75rem;
  margin: 0;
  padding: 0.75rem;
  border-radius: var(--radius);
  font-size: 0.875rem;
  background: var(--muted);
}
dd { margin: 0 }
dt { color: var(--muted-foreground) }
.outcome:last-child { font-weight: 600 }
.drawing { position: relative }
.drawing > .pause { position: absolute; inset-block: 0 }
