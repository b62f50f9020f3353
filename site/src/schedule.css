.schedule > li { display: grid; grid-template-columns: 15rem 1fr auto; gap: 0.25rem 1rem }
.dates, .length { font-variant-numeric: tabular-nums }
.what { display: flex; align-items: center; gap: 0.625rem; overflow-wrap: anywhere }
.what > :global(.badge) { flex: none; justify-content: center; width: 4.75rem }

@media (width < 40rem) {
  .schedule > li { grid-template-columns: 1fr auto }
  .what { grid-area: 2 / 1 / auto / -1 }
}
