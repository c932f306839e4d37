li { align-items: center; column-gap: .75rem }
.gross { flex: none; display: grid; place-items: center; width: 2.6rem; height: 2.6rem; border: 1.5px dashed var(--input); border-radius: .5rem; font-size: 1.25rem }
.gross.vouched { border: 0; background: color-mix(in srgb, var(--primary) 16%, transparent) }
.gross.winner { background: var(--gold); color: var(--on-gold) }
.who { flex: 1 1 0; min-width: 0 }

.to-vouch { border-color: var(--primary) }
.waiting { display: grid; gap: .5rem }
.waiting + .waiting { padding-top: 1rem; border-top: 1px solid var(--border) }
.marks { display: flex; flex-wrap: wrap; gap: .35rem; margin: 0; padding: 0; list-style: none }
.marks li { margin: 0; padding: .2rem .6rem; border-radius: .4rem; background: var(--muted) }
