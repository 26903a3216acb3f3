.turns { display: flex; flex-wrap: wrap; gap: .5rem 3px; margin: 0; padding: 0; list-style: none }
.turns li { margin: 0; color: var(--muted-foreground); font-size: .85rem }
.turns li::before { content: ""; display: block; height: .5rem; margin-block-end: .35rem; border-radius: 3px; background: var(--input); opacity: .45 }
.turns li:last-child { color: var(--foreground) }
.turns li:last-child::before { background: var(--primary); opacity: 1 }
.turns strong { padding-inline-end: .75rem; font-weight: 550 }
.turns small { display: block }
