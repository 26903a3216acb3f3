.timeline { margin: 0; padding: 0; list-style: none }
.timeline li { position: relative; display: grid; grid-template-columns: 1.75rem minmax(0, 1fr); gap: .75rem; margin: 0; padding-block-end: 1rem }
.timeline li:not(:last-child)::before { content: ""; position: absolute; inset-block: 1.75rem 0; inset-inline-start: .85rem; border-inline-start: 1px solid var(--border) }
.headline { display: flex; flex-wrap: wrap; justify-content: space-between; align-items: baseline; gap: 0 .75rem; padding-block-start: .2rem; overflow-wrap: anywhere }
.timeline p { margin: 0 }
.timeline .typed { margin-block-start: .15rem; color: var(--muted-foreground) }

.marker { --tone: var(--muted-foreground); display: grid; place-items: center; height: 1.75rem; border-radius: 50%; color: var(--tone); background: color-mix(in srgb, var(--tone) 13%, var(--card)) }
.timeline .entry-commented .typed { color: var(--foreground) }
.entry-found_good .marker { --tone: var(--success) }
.entry-found_bad .marker { --tone: var(--destructive) }
.entry-handed_off .marker, .entry-repaired .marker { --tone: var(--primary-text) }
.entry-ordered .marker { --tone: var(--disputed) }

.attachment { display: grid; justify-items: start; gap: .25rem; width: fit-content; margin-block-start: .25rem; overflow-wrap: anywhere }
.attachment img { max-width: 100%; max-height: 14rem; border: 1px solid var(--border); border-radius: var(--radius) }
