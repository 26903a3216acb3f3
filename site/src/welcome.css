.welcome { display: grid; grid-template-columns: repeat(auto-fit, minmax(min(100%, 20rem), 1fr)); place-content: center; align-items: center; gap: 2.5rem; max-width: 56rem; min-height: 100dvh; margin-inline: auto; padding: 1.5rem }
.tower { width: 3rem; height: 3rem; color: var(--primary-text) }
h1 { font-size: 2.5rem }
p { font-size: 1.1rem; color: var(--muted-foreground) }

.sketch { display: grid; grid-template-columns: 3fr 4fr 2fr; gap: 4px; margin-block-start: .5rem; font-weight: 600 }
.sketch span { padding-block-start: .4rem; border-block-start: .5rem solid }
.sketch .good { color: var(--success); border-color: var(--success-mark) }
.sketch .suspect { color: var(--warning); border-color: var(--warning-mark) }
.sketch .bad { color: var(--destructive) }
