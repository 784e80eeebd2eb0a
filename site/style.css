@import "stet/look";

@palette { color: #1f4aa8 }

:root {
  --font-size: 15px;
  --track: #17387f;
  --track-lanes:
    radial-gradient(circle at 100% calc(100% + 3rem), transparent min(21rem, 45vw), var(--track) 0),
    repeating-radial-gradient(circle at 100% calc(100% + 3rem), transparent 0 2.125rem, #ffffff38 2.1875rem 2.25rem, transparent 2.3125rem);
  --busy-stripes: repeating-linear-gradient(135deg, color-mix(in srgb, var(--foreground) 4%, transparent) 0 5px, transparent 5px 10px);
}

/* Hard is always warm and easy is always green. A finished workout is filled in. */
.effort-hard { --effort-tint: light-dark(#ffe6d5, #47200e); --effort-text: light-dark(#8f2f08, #ffc9a6); --effort-solid: #c2410c }
.effort-easy { --effort-tint: light-dark(#d6f3e8, #0e382e); --effort-text: light-dark(#0a5743, #a3e8d0); --effort-solid: #0f7a5f }

h1 { font-size: 1.875rem; font-weight: 750; letter-spacing: -0.02em; overflow-wrap: anywhere }
main > header > hgroup { flex: 1 1 12rem }
.with-aside { display: grid; gap: 2.5rem; margin-top: 2rem }
.with-aside > section { display: flex; flex-direction: column; gap: 0.75rem; min-width: 0; margin: 0 }
.with-aside > section > * { margin-block: 0 }
.with-aside > section > :first-child { align-content: center; min-height: 2rem }
@media (width >= 56rem) { .with-aside { grid-template-columns: 1fr 21rem } }
.workouts { padding: 0; list-style: none }
.workouts > li { margin: 0; padding-block: 0.25rem }
.workouts > li + li { border-top: 1px solid var(--border) }
.email { display: block; color: var(--muted-foreground); font-size: 0.8125rem; font-weight: 400; line-height: 1.25; white-space: normal; overflow-wrap: anywhere }
.prompt > * { margin-block: 0 }
.prompt { justify-content: space-between; min-height: 2rem; color: var(--muted-foreground) }

/* The one thing that a screen has to say, on the bend of a running track. */
.banner { display: grid; gap: 0.25rem; padding: 1.5rem 1.75rem; border-radius: 1rem; background: var(--track-lanes), var(--track); color: white; overflow-wrap: anywhere }
.banner > * { margin: 0 }
.banner .eyebrow { color: #c5d6fb; font-size: 0.75rem; font-weight: 700; letter-spacing: 0.08em; text-transform: uppercase }
.banner :is(h1, h2) { color: inherit; font-size: clamp(1.5rem, 5vw, 2.125rem); font-weight: 750; letter-spacing: -0.02em; line-height: 1.15 }
.banner .notes { max-width: 38rem; color: #dbe6fd; white-space: pre-line }
.banner .row { margin-top: 0.75rem }
.banner button { background: #36539a; color: white; outline-color: white }
.banner button:hover { box-shadow: 0 0 0 2px #ffffff70 }
.banner button.primary { background: white; color: var(--track) }

dialog:has(> form) { width: 30rem }
dialog :is(h2, [aria-live], [role=status]) { overflow-wrap: anywhere }
dialog p { white-space: pre-line; overflow-wrap: anywhere } /* A question's details may have lines. */
.toast { max-height: 60dvh; align-items: safe center; overflow-y: auto; overflow-wrap: anywhere }
.field-pair { display: grid; grid-template-columns: 3fr 2fr; gap: 0.75rem }

/* Radio buttons or boxes that look like a row of tiles. */
.choices { display: flex; flex-flow: row; gap: 0.5rem }
.choices label { flex: 1; padding: 0.5rem 0.75rem; border: 1px solid var(--input); border-radius: var(--radius); cursor: pointer }
.choices label:has(:checked) { border-color: var(--effort-text, var(--primary-text)); background: var(--effort-tint, var(--accent)) }
.weekdays { display: grid; grid-template-columns: repeat(7, minmax(0, 1fr)); gap: 0.25rem }
.weekdays > :not(label) { grid-column: 1 / -1 } /* such as a message */
.weekdays label { display: flex; flex-direction: column; align-items: center; gap: 0.25rem; padding-inline: 0; font-size: 0.8125rem }

.sign-in { width: 100%; max-width: 24rem; margin-inline: auto }
.signed-out { visibility: hidden }
.sign-in-again { width: 26rem; border: 0; background: none; box-shadow: none }
.sign-in-again[open] { display: grid; gap: 1rem }
.sign-in-again > .row { order: -1 }
.sign-in-again::backdrop { background: var(--background) }
fieldset[name=code] { display: contents }

.zone-notice { justify-content: center; padding: 0.5rem 1rem; background: var(--muted); font-size: 0.875rem }
