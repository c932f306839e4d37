.pad { display: grid; gap: .6rem; padding: .75rem; border-radius: var(--radius); background: var(--muted) }
.pad p { display: flex; flex-wrap: wrap; justify-content: space-between; gap: 0 1rem; max-width: none; margin: 0 }
.pad button:not(.ghost) { border: 1px solid var(--border); background: var(--card) }
.pad button[aria-pressed=true] { border-color: var(--primary); background: var(--primary); color: var(--primary-foreground) }

.keys { display: grid; grid-template-columns: repeat(5, minmax(0, 1fr)); gap: .35rem }
.keys button { display: grid; place-content: center; justify-items: center; gap: 0; height: 3.4rem; padding: 0; line-height: 1.1 }
.keys b { font-size: 1.35rem }
.keys small { min-height: 1.1em; color: inherit; font-size: .68rem; font-weight: 400 }

@media (min-width: 68rem) {
  .keys { grid-template-columns: repeat(10, minmax(0, 1fr)) }
}
