.today { position: relative; isolation: isolate; overflow: hidden; display: grid; gap: 0.25rem; padding: 1.5rem 1.75rem; border-radius: 1rem; background: var(--track); color: white }
.today::after { content: ""; position: absolute; z-index: -1; inset: 0; background: var(--track-lanes) }

.eyebrow { color: #c5d6fb; font-size: 0.75rem; font-weight: 700; letter-spacing: 0.08em; text-transform: uppercase }
h2 { color: inherit; font-size: clamp(1.5rem, 5vw, 2.125rem); font-weight: 750; letter-spacing: -0.02em; line-height: 1.15; overflow-wrap: anywhere }
.notes { max-width: 38rem; color: #dbe6fd; overflow-wrap: anywhere; white-space: pre-line }

.row { margin-top: 0.75rem }
button { border-color: #ffffff70; background: var(--track); color: white; outline-color: white }
button:hover { border-color: white }
button.go { background: white; color: var(--track) }
