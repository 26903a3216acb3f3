.row-link { font-weight: 550; overflow-wrap: anywhere }
.stages { display: grid; justify-items: start; gap: .2rem }

.strip { display: flex; gap: 2px; width: 9rem; margin-block: .4rem .25rem }
.strip i { flex: 1; height: .6rem; border-radius: 2px; background: var(--accent) }
.strip .blamed { background: var(--warning-mark) }
.strip .repaired { background: var(--success-mark) }
.strip-closed .blamed { background: var(--destructive) }
.strip-contradictory i { background: color-mix(in srgb, var(--disputed) 25%, var(--card)) }
