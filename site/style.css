@import "stet/look";

/* Green, amber and red are kept for the evidence, so the app's own color is blue. */
@palette { color: #3b4fd8 }

/* This marks whatever is waiting for the architect. */
:root { --disputed: light-dark(#9327c4, #dba1fa) }
.badge.disputed { color: var(--disputed); background: color-mix(in srgb, var(--disputed) 13%, var(--card)) }

/* Signing in */
.sign-in { width: 100%; max-width: 24rem; margin-inline: auto }
.signed-out { visibility: hidden }
.sign-in-again { width: 26rem; border: 0; background: none; box-shadow: none }
.sign-in-again[open] { display: grid; gap: 1rem }
.sign-in-again > .row { order: -1 }
.sign-in-again::backdrop { background: var(--background) }

/* Text */
h1, h2 { overflow-wrap: anywhere }
.typed { white-space: pre-wrap; overflow-wrap: anywhere }
.two-lines { display: grid; min-width: 0 }
.eyebrow { margin-block: .25rem -.5rem; font-size: .72rem; font-weight: 600; letter-spacing: .06em; text-transform: uppercase; color: var(--muted-foreground) }
.list small { white-space: normal }
p > .badge { margin-inline-end: .2rem; vertical-align: baseline }

/* Forms */
.form-page { width: 100%; max-width: 40rem; margin-inline: auto }
.password-form { max-width: 28rem }
.form-dialog { width: 32rem }
.form-dialog > h2 { margin-block-end: 1rem }
.pair { display: grid; grid-template-columns: 1fr 1fr; gap: 1rem; align-items: start }
.unboxed, fieldset[name=code] { display: contents }

/* Cards */
.cards { display: grid; gap: 1rem; grid-template-columns: repeat(auto-fill, minmax(min(100%, 20rem), 1fr)) }
.cards.roomy { grid-template-columns: repeat(auto-fill, minmax(min(100%, 28rem), 1fr)); align-items: start }
.cards > * { align-content: start; gap: 1rem }
.card.stack > header, .card.stack > form { margin-block: 0 }

/* Teams */
.chips { display: flex; flex-wrap: wrap; gap: .5rem 1rem; margin: 0; padding: 0; list-style: none }
.chips > li { display: flex; align-items: center; gap: .4rem; margin: 0 }
.chips:not(:has(li)) { display: none }
.moving, .owned:has(+ h3) { margin-block-end: 0 }
.figures { display: grid; grid-template-columns: repeat(3, 1fr); gap: .5rem; margin: 0; padding: .6rem .85rem; border-radius: var(--radius); background: var(--muted) }
.figures dt { font-size: .8rem; color: var(--muted-foreground) }
.figures dd { margin: 0; font-size: 1.4rem; font-weight: 600; font-variant-numeric: tabular-nums }

/* Signal paths */
.components { counter-reset: component }
.component { flex: 1; display: flex; flex-wrap: wrap; align-items: baseline; gap: 0 .6rem; padding-inline-start: 1.6rem; counter-increment: component }
.component::before { content: counter(component); width: 1rem; margin-inline-start: -1.6rem; color: var(--muted-foreground); font-variant-numeric: tabular-nums }

/* A fault */
.verdict { flex: 1 1 20rem; display: grid; gap: .4rem }
.last-first > section:last-of-type { order: -1 }
.buttons:not(:has(button)) { display: none }
.findings > li { align-items: start }
:is(.findings, .repairs) > li > div { display: grid; gap: .25rem }
.set-aside .finding { filter: grayscale(1) }
.set-aside :is(strong, p.typed) { color: var(--muted-foreground); text-decoration: line-through }
.outdated .finding { opacity: .7; font-style: italic }
.outdated p.typed { color: var(--muted-foreground) }
.comment { gap: .5rem }
.comment textarea { width: 100%; min-height: 3.5rem }
