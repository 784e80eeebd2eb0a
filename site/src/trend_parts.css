.track { display: flex; overflow: hidden; background: var(--border) }
.track > span { background: var(--destructive) }

.share { display: grid; grid-template-columns: minmax(6rem, 1fr) 4.5rem; align-items: center; gap: 0.75rem; text-align: end; white-space: nowrap; font-variant-numeric: tabular-nums }
.share .track { height: 0.625rem; border-radius: 1rem }

.week-bars { display: flex; gap: 0.1875rem; width: fit-content; padding-block: 0.5rem }
.week-bars .track { flex-direction: column-reverse; width: 0.875rem; height: 2rem; border-radius: 0.1875rem }
.week-bars .unused { opacity: 0.3 }

h3 { padding-top: 1rem }
.runner-trend > * { margin: 0 }
.runner-trend { display: grid; grid-template-columns: max-content 1fr; align-items: center; gap: 0.375rem 1rem }
