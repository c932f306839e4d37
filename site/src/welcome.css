.welcome { display: grid; grid-template-columns: repeat(auto-fit, minmax(min(100%, 19rem), 1fr)); align-items: center; gap: 1.5rem; max-width: 56rem; margin-inline: auto; padding: 1rem }
.pitch { display: grid; gap: 1rem; overflow: hidden; padding-top: 1.75rem; border-radius: 1rem; background: var(--fairway); color: var(--on-fairway) }
.pitch h2, .pitch p, .pitch ul { margin: 0; padding: 0 1.75rem; color: inherit }
.pitch h2 { font-family: var(--font-heading); font-size: 2.25rem }
.pitch p { font-size: 1.1rem }
.pitch li { display: flex; align-items: center; gap: .6rem; margin: .4rem 0 }
.pitch > svg { width: 100%; height: auto; margin: 0 }

@media (min-width: 48rem) {
  .welcome { min-height: 80dvh }
}
