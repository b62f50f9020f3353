.months { display: grid; grid-template-columns: repeat(auto-fill, minmax(9.25rem, 1fr)); gap: 1.25rem 1.5rem }
.month > b { display: block; margin-bottom: 0.375rem; font-size: 0.8125rem }
.days { display: grid; grid-template-columns: repeat(7, minmax(0, 1fr)); gap: 2px }
.days > span { border-radius: 4px; font-size: 0.6875rem; line-height: 1.25rem; text-align: center; color: var(--muted-foreground) }
.days > .proposed { color: var(--foreground); background: color-mix(in oklab, var(--primary) 28%, var(--card)) }
.days > .away { color: var(--primary-foreground); background: var(--primary) }
.days > .today { font-weight: 700; outline: 2px solid var(--foreground); outline-offset: -1px }
