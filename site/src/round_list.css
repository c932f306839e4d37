.rounds { display: grid; grid-template-columns: repeat(auto-fit, minmax(min(100%, 21rem), 1fr)); gap: 1rem; padding: 0; list-style: none }
.rounds li { display: grid; margin: 0 }

.tile { display: flex; align-items: start; gap: 1rem; color: inherit; text-decoration: none }
.tile:hover { border-color: var(--primary) }
.about { display: grid; gap: .25rem; min-width: 0 }
.tile > *, .about > * { margin: 0 }
.about h3 { font-size: 1.1rem }

.date { flex: none; display: grid; place-content: center; justify-items: center; width: 3.75rem; height: 3.75rem; border-radius: var(--radius); background: var(--muted); line-height: 1.15 }
.date small { color: inherit; letter-spacing: .05em; text-transform: uppercase }
.date b { font-size: 1.5rem }
.in-play .date { background: var(--fairway); color: var(--on-fairway) }
.badge.mine { background: var(--gold); color: var(--on-gold) }
