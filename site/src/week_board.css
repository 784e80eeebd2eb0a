.board { display: grid; grid-template-columns: repeat(7, minmax(0, 1fr)); gap: 0.5rem; padding: 0; list-style: none }

.day { display: grid; grid-template: auto 1fr auto / minmax(0, 1fr); gap: 0.5rem; min-height: 11.5rem; margin: 0; padding: 0.5rem; border: 1px solid var(--border); border-radius: 0.75rem; background: var(--card) }
.day.busy { background: var(--busy-stripes) }
.day[aria-current] { border-color: var(--primary-text); box-shadow: 0 0 0 1px var(--primary-text) }
.day h3 { margin: 0; padding-inline: 0.25rem; font-size: 0.875rem }
.day h3 span, .day.past h3 { color: var(--muted-foreground); font-weight: 400 }
.day[aria-current] :is(h3, h3 span) { color: var(--primary-text) }

.contents { display: grid; gap: 0.375rem }
.rest { margin: 0; place-self: center; color: var(--muted-foreground) }

/* A day's time comes above its box, or before it on a phone, so that ticking doesn't move the box. */
.availability { display: flex; flex-direction: column-reverse; gap: 0.25rem; padding-inline: 0.25rem; color: var(--muted-foreground); font-size: 0.8125rem }

.tile { display: flex; flex-direction: column; gap: 0.125rem; padding: 0.5rem 0.625rem; border-radius: 0.5rem; background: var(--effort-tint); color: var(--effort-text); line-height: 1.25; overflow-wrap: anywhere }
.tile small { display: flex; align-items: center; gap: 0.25rem; color: inherit; font-size: 0.6875rem; font-weight: 700; letter-spacing: 0.05em; text-transform: uppercase }
.tile span { margin-top: auto; font-size: 0.8125rem }
.tile.done { background: var(--effort-solid); color: white }
.tile.missed { border: 1px dashed var(--input); background: none; color: var(--muted-foreground) }

.miss { display: flex; margin: 0; align-items: center; gap: 0.5rem; color: var(--muted-foreground) }
.miss b { color: var(--foreground); overflow-wrap: anywhere }

/* On a narrow screen, each day is a row. */
@media (width < 56rem) {
  .board { grid-template-columns: minmax(0, 1fr); gap: 0.375rem }
  .day { grid-template: auto / 3.5rem minmax(0, 1fr) auto; align-items: center; min-height: 3rem; padding-block: 0.375rem }
  .availability { flex-direction: row-reverse; align-items: center; gap: 0.5rem; min-width: 3.75rem; text-align: end; padding-inline: 0; white-space: nowrap }
  .rest { justify-self: start; padding-inline: 0.625rem }
}
