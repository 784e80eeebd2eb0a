.prompt { margin-top: 1rem }

.runner { display: flex; align-items: center; gap: 0.625rem; min-width: 10rem; overflow-wrap: anywhere }
.runner > :last-child { flex: 1 }
.runner .email { contain: inline-size } /* It wraps, and never widens its column. */
.runner a { font-weight: 600 }
.runner small { display: block; font-weight: 400 }

.pill { display: flex; align-items: center; gap: 0.25rem; padding: 0.375rem 0.5rem; border-radius: 0.375rem; font-size: 0.8125rem; line-height: 1.25; white-space: nowrap }
.pill:is(.effort-hard, .effort-easy) { background: var(--effort-tint); color: var(--effort-text); font-weight: 600 }
.pill :global(svg) { flex: none; width: 0.75rem; height: 0.75rem }
.pill.done { background: var(--effort-solid); color: white }
.pill.missed { display: block; outline: 1px dashed var(--input); outline-offset: -1px; color: var(--muted-foreground) }
.pill.missed s { display: block }
.squad .pill + .pill { margin-top: 0.125rem }
.legend .pill { padding-block: 0.1875rem }

.lost { display: block; color: var(--destructive); font-size: 0.8125rem; font-weight: 600 }
.lost + .lost { margin-top: 0.25rem }

/* A title wraps, and never widens its column. */
.pill .title, .pill s, .lost { white-space: normal; overflow-wrap: anywhere }

@media (width >= 40rem) {
  .squad :global(.day-cell) { width: 10.5%; padding-inline: 0.1875rem }
  .squad :global(.dropped-cell) { width: 10.5% }
  .squad :global(.today-cell) { background: color-mix(in srgb, var(--primary) 6%, transparent) }
}

/* On a tablet a title may go under its icon, and keeps room for an ordinary word. */
@media (40rem <= width < 68rem) {
  .squad .pill { flex-wrap: wrap; gap: 0 0.25rem; padding-inline: 0.25rem; font-size: 0.75rem }
  .pill .title, .lost { min-width: 3.5rem }
}
