form { max-width: 52rem }
h2 { font-size: 1rem }
h2 small { font-family: var(--font-sans); font-weight: 400; margin-inline-start: .25rem }
.difficulty, .pars { display: grid; grid-template-columns: repeat(auto-fill, minmax(4.6rem, 1fr)); gap: .5rem }
