.list > li { flex-wrap: wrap; align-items: center }
.list > li > div { flex: 1 1 9rem }
.list.golfers > li > div { flex-basis: 5rem; min-width: 0 }
li > form { flex: 0 1 auto; margin-inline-start: auto }
.handicap { flex: none; width: 6.5rem }
.hole-order { display: grid; grid-template-columns: repeat(9, 1fr); gap: .25rem; margin: 0; padding: 0; list-style: none }
.hole-order li { display: grid; place-items: center; aspect-ratio: 1; margin: 0; border-radius: 50%; background: var(--muted); font-weight: 600 }
