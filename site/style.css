@import "stet/look";

/* The build works out the page's colors from this one. `stet doc PAGE-PARTS.look` has the other settings, and the classes. */
@palette { color: #3b4fd8 }

.sign-in { width: 100%; max-width: 24rem; margin-inline: auto }
.signed-out { visibility: hidden }
.sign-in-again { width: 26rem; border: 0; background: none; box-shadow: none }
.sign-in-again[open] { display: grid; gap: 1rem }
.sign-in-again > .row { order: -1 }
.sign-in-again::backdrop { background: var(--background) }
fieldset[name=code] { display: contents }

.form-dialog { width: 32rem }
.form-dialog > h2 { margin-block-end: 1rem }
.form-dialog footer { justify-content: flex-end }

.cards { display: grid; gap: 1rem; grid-template-columns: repeat(auto-fill, minmax(min(100%, 20rem), 1fr)) }
.cards > * { align-content: start }
.chips { display: flex; flex-wrap: wrap; gap: .5rem 1rem; margin: 0; padding: 0; list-style: none }
.chips > li { display: flex; align-items: center; gap: .4rem }
.chips:empty { display: none }
.eyebrow { font-size: .72rem; font-weight: 600; letter-spacing: .06em; text-transform: uppercase; color: var(--muted-foreground) }
.cards.roomy { grid-template-columns: repeat(auto-fill, minmax(min(100%, 28rem), 1fr)); align-items: start }
.two-lines { display: grid; min-width: 0 }

.components { counter-reset: component }
.component { flex: 1; display: flex; flex-wrap: wrap; align-items: baseline; gap: 0 .6rem; counter-increment: component }
.component::before { content: counter(component); min-width: 1.2em; color: var(--muted-foreground); font-variant-numeric: tabular-nums }
.new-component > div { flex: 1 1 8rem }

.form-page { width: 100%; max-width: 40rem; margin-inline: auto }
.pair { display: grid; grid-template-columns: 1fr 1fr; gap: 1rem; align-items: start }
.unboxed { display: contents }
.typed { white-space: pre-wrap; overflow-wrap: anywhere }

:root { --disputed: light-dark(#9327c4, #dba1fa) }
.badge.disputed { color: var(--disputed); background: color-mix(in srgb, var(--disputed) 13%, var(--card)) }
.verdict { flex: 1 1 20rem; display: grid; gap: .4rem }
.findings > li { align-items: start }
.findings > li > div { display: grid; gap: .25rem }
.set-aside .finding { filter: grayscale(1) }
.set-aside :is(strong, p.typed) { color: var(--muted-foreground); text-decoration: line-through }
.buttons:not(:has(button)) { display: none }

.figures { display: grid; grid-template-columns: repeat(3, 1fr); gap: .5rem; margin: 0; padding: .6rem .85rem; border-radius: var(--radius); background: var(--muted) }
.figures dt { font-size: .8rem; color: var(--muted-foreground) }
.figures dd { margin: 0; font-size: 1.4rem; font-weight: 600; font-variant-numeric: tabular-nums }
