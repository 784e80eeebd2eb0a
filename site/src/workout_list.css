.workout { display: flex; flex: 1; flex-wrap: wrap; align-items: start; gap: 0.25rem 0.75rem; min-width: 0; padding-block: 0.375rem }
.rank { display: grid; place-items: center; width: 1.75rem; height: 1.75rem; margin-top: 0.25rem; border-radius: 50%; background: var(--effort-tint); color: var(--effort-text); font-weight: 700 }
.about { display: grid; flex: 1 1 9rem; overflow-wrap: anywhere }
.about small { color: var(--muted-foreground) }
.notes, .report { margin: 0.25rem 0 0; font-size: 0.875rem; white-space: pre-line }
.report { padding-inline-start: 0.625rem; border-inline-start: 2px solid var(--border); color: var(--muted-foreground) }
.outcome { min-height: 2.25rem; margin-inline-start: auto }
.badge:not(.success, .danger) { background: none; color: var(--muted-foreground) }

.totals { grid-template-columns: repeat(3, 1fr); gap: 1rem }

.dropped { display: grid; gap: 0.5rem; padding: 0; list-style: none }
.dropped li { display: grid; margin: 0; padding: 0.625rem 0.875rem; border: 1px dashed var(--destructive); border-radius: 0.5rem; overflow-wrap: anywhere }
.dropped small { color: var(--muted-foreground) }
