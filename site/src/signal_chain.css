/* A long path wraps, so that no suspect is ever scrolled out of sight. */
.chain { display: flex; flex-wrap: wrap; row-gap: 1.75rem; margin: 0; padding: 1rem 0 .5rem; list-style: none }
.chain li { flex: 1 1 0; display: grid; grid-template-columns: 1fr 2.25rem; max-width: 16rem; margin: 0 }

.block { position: relative; display: grid; align-content: center; gap: .15rem; min-height: 5.5rem; max-width: 13.75rem; padding: .75rem .4rem; border: 1px solid var(--border); border-radius: var(--radius); background: var(--muted); color: var(--muted-foreground); text-align: center; line-height: 1.2; overflow-wrap: break-word }
.block strong { font-size: .8rem; font-weight: 550 }
.block small { font-size: .7rem }
.suspect .block { border: 2px solid var(--warning-mark); background: var(--warning-soft); color: var(--foreground) }
.tag { position: absolute; inset-block-start: -.6rem; justify-self: center; padding: .15rem .45rem; border-radius: 1rem; background: var(--warning); color: var(--card); font-size: .62rem; font-weight: 700; letter-spacing: .04em; text-transform: uppercase }
/* These lie between a bad finding and a later good one. */
li:has(.wire-disputed) + li:has(.wire-disputed) .block { border: 2px dashed var(--disputed); color: var(--foreground) }
.cause .block { border: 2px solid var(--destructive); background: var(--destructive-soft); color: var(--foreground) }
.cause .tag { background: var(--destructive) }
.block .repair-tag { inset-block: auto -.6rem; background: var(--primary-text) }

.wire { --tone: var(--input); position: relative; display: grid; place-items: center }
.wire::before { content: ""; position: absolute; inset-inline: 0; border: 0 solid var(--tone); border-block-start-width: 3px }
.wire-unknown::before { border-style: dotted }
.wire-good, .probe.probe-good { --tone: var(--success-mark) }
.wire-bad, .probe.probe-bad { --tone: var(--destructive) }
.wire-disputed, .probe.probe-disputed { --tone: var(--disputed) }

.probe { --tone: var(--card); position: relative; display: grid; place-items: center; width: 1.5rem; height: 1.5rem; min-height: 0; padding: 0; border-radius: 50%; background: var(--tone); color: var(--card); font-size: .8rem }
.probe:disabled { opacity: 1 }
.probe-unknown:disabled { opacity: 0 }
.probe-unknown { border: 1px solid var(--input); color: var(--muted-foreground) }
.probe.suggested { border: 2px solid var(--primary-text); color: var(--primary-text) }
.probe.suggested, .probe:enabled:hover { box-shadow: 0 0 0 4px color-mix(in srgb, var(--primary-text) 25%, transparent) }

/* On a phone, the signal runs down the screen. */
@media (max-width: 40rem) {
  .chain { display: block }
  .chain li { grid-template: auto 2.75rem / 1fr; max-width: none }
  .block { min-height: 0; max-width: none; padding-block: .5rem }
  .tag { justify-self: start; margin-inline-start: .75rem }
  .repair-tag { justify-self: end; margin-inline-end: .75rem }
  .wire::before { inset: 0 auto; border-block-start-width: 0; border-inline-start-width: 3px }
  .probe { width: 2rem; height: 2rem }
}
