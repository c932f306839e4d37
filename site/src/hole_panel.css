.picker { display: grid; grid-template-columns: repeat(9, minmax(0, 1fr)); gap: .25rem }
.picker button { display: grid; place-content: center; justify-items: center; gap: 0; min-height: 2.6rem; padding: 0; border-radius: .4rem; background: var(--muted); line-height: 1.15 }
.picker button[aria-pressed=true] { background: var(--primary); color: var(--primary-foreground) }
.picker small { color: inherit; font-size: .7rem }
.picker small:only-child { font-size: 1rem }
.picker .unvouched { font-weight: 400; font-style: italic }

.tee-sign { display: flex; align-items: center; justify-content: space-between; text-align: center }
.tee-sign h2 { margin: 0; font-family: var(--font-heading); font-size: 1.75rem }
.tee-sign p { margin: 0 }
.tee-sign button { width: 2.9rem; height: 2.9rem; border-radius: 50% }

.group-name { margin: 0 0 -.75rem; color: var(--muted-foreground); font-size: .85rem }

.verdict { display: flex; align-items: center; justify-content: center; gap: .5rem; max-width: none; padding: .6rem; border-radius: var(--radius); font-weight: 600 }
.verdict.won { background: var(--gold); color: var(--on-gold) }
.verdict.tied { background: var(--carry); color: var(--on-carry) }
.verdict.to-beat { background: var(--muted) }
