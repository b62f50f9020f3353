.chart { --name-width: 13rem; display: grid; gap: 1rem }
.plot { position: relative; display: grid; gap: 0.375rem; padding-block: 2rem 1.75rem }
.lane { position: relative; display: grid; grid-template-columns: var(--name-width) 1fr; align-items: center }
.lane.whole { --track-height: 2.25rem; margin-bottom: 0.5rem }
.name { padding-right: 1rem; overflow: hidden; font-size: 0.875rem; text-overflow: ellipsis; white-space: nowrap }
.name small { color: var(--muted-foreground) }
.name.canceled { text-decoration: line-through; color: var(--muted-foreground) }

.piece-track, .track { position: relative }
.track { height: var(--track-height, 0.875rem) }
.track > span, .piece-track > span, .backdrop > span { position: absolute; inset-block: 0 }

.bar { min-width: 3px; border-radius: 3px; background: var(--tier); box-shadow: inset -1px 0 var(--card) }
.bar.past { background: color-mix(in oklab, var(--tier) 42%, var(--card)) }
.queue { background: repeating-linear-gradient(90deg, var(--tier) 0 3px, transparent 0 7px) center / 100% 2px no-repeat }

.backdrop { position: absolute; inset: 0 0 0 var(--name-width) }
.backdrop > .pause { inset-block: 1.5rem 1.375rem }
.backdrop > .tick {
  bottom: 1.375rem;
  padding-left: 0.375rem;
  border-left: 1px solid var(--border);
  font-size: 0.75rem;
  color: var(--muted-foreground);
}
.backdrop > .today { z-index: 1; top: 1.5rem; border-left: 2px solid var(--primary); translate: -1px; pointer-events: none }
.today b {
  position: absolute;
  bottom: 0;
  padding: 0 0.5rem;
  border-radius: 1rem;
  translate: -50%;
  font-size: 0.75rem;
  color: var(--primary-foreground);
  background: var(--primary);
}

.legend { display: flex; flex-wrap: wrap; gap: 0.25rem 1.25rem; margin: 0; padding: 0; list-style: none }
.legend li { display: flex; align-items: center; gap: 0.375rem; margin: 0; font-size: 0.8125rem; color: var(--muted-foreground) }
.legend i { width: 1.25rem; height: 0.75rem }

@media (width < 40rem) {
  .chart { --name-width: 0rem }
  .lane { grid-template-columns: minmax(0, 1fr) }
  .name { z-index: 2; justify-self: start; max-width: 100%; padding-right: 0.25rem; background: var(--card) }
  .backdrop > .tick { padding-left: 2px; font-size: 0.6875rem }
}
