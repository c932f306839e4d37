.banner {
  display: flex; flex-wrap: wrap; align-items: center; gap: 1rem 2rem;
  padding: 1.25rem 1.5rem; border-radius: 1rem; color: var(--on-fairway);
  /* These are a mown fairway's stripes. */
  background: repeating-linear-gradient(115deg, #ffffff09 0 4rem, transparent 4rem 8rem), var(--fairway);
  print-color-adjust: exact;
}
.news { flex: 1 1 16rem }
.news h2 { margin: 0; font-family: var(--font-heading); font-size: 1.6rem; color: inherit }
.news p { margin: .25rem 0 0; opacity: .85 }

.purse { display: flex; gap: 1.75rem; margin: 0 }
.purse div { display: flex; flex-direction: column-reverse; align-items: center }
.purse dd { margin: 0; font-size: 2rem; font-weight: 700; line-height: 1.1 }
.purse dt { color: inherit; font-size: .8rem }
.purse dt.won { color: var(--gold) }
.purse dt.carried { color: #b5daf5 }

.coins { flex-basis: 100%; display: grid; grid-template-columns: repeat(18, 1fr); gap: .4rem .25rem; margin: 0; padding: 0; list-style: none }
.coins li { display: grid; justify-items: center; gap: .1rem; margin: 0 }
.coins small { color: inherit; font-size: .7rem; opacity: .8 }

.coin { flex: none; display: grid; place-items: center; width: 2.1rem; aspect-ratio: 1; border: 1.5px dashed #8fa898; border-radius: 50%; font-weight: 700; line-height: 1 }
.coin.won { border: 0; background: var(--gold); color: var(--on-gold); box-shadow: inset 0 0 0 2px #0000001f }
.coin.tied { border: 0; background: #b5daf5; color: #123a57 }
.coin.tied.taken { border: 1.5px solid var(--gold); background: none; color: var(--gold) }

@media (max-width: 52rem) {
  .banner { gap: .6rem; padding: 1rem }
  .news h2 { font-size: 1.3rem }
  .purse { gap: 1.1rem }
  .purse div { flex-direction: row-reverse; align-items: baseline; gap: .35rem }
  .purse dd { font-size: 1.3rem }
  .coins { grid-template-columns: repeat(9, 1fr) }
  .coins .coin { width: 1.6rem; font-size: .85rem }
}
