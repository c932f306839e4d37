.list.golfers > li > div { flex-basis: 5rem; min-width: 0 }
.hole-order { display: grid; grid-template-columns: repeat(9, 1fr); gap: .25rem; margin: 0; padding: 0; list-style: none }
.hole-order li { display: grid; place-items: center; aspect-ratio: 1; margin: 0; border-radius: 50%; background: var(--muted); font-weight: 600 }
