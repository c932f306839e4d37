.scorecard :global(.hole) { position: relative; min-width: 2.3rem; padding: .3rem 0; border-inline-start: 1px solid var(--border); text-align: center }
th.hole b { color: var(--foreground) }
th.hole small { display: block; font-size: .65rem; font-weight: 400; line-height: 1.3 }

/* Like the names, the skins stay in view while the holes scroll. The second shadow covers the
   table's padding. */
.scorecard :global(:is(thead th, td):last-child) { position: sticky; inset-inline-end: 0; z-index: 2; padding-inline: .4rem; background: var(--card); box-shadow: inset 1px 0 var(--border), 1rem 0 var(--card) }

tr.group th { position: static; padding-inline: 0; background: var(--muted); font-weight: 400 }
tr.group span { position: sticky; inset-inline-start: 0; padding-inline: .4rem }
tr.group b { color: var(--foreground) }

.golfer { display: block; max-width: min(11rem, 28vw); overflow: hidden; text-overflow: ellipsis; font-weight: 600 }
.golfer small { display: block; font-weight: 400 }

.dots { display: block; margin-bottom: 2px; height: .7rem; color: var(--primary-text); font-size: .8rem; line-height: .7rem }
.square { display: grid; place-items: center; width: 1.75rem; height: 1.75rem; margin-inline: auto; border-radius: 50%; font-weight: 500 }
.square.unvouched { border: 1.5px dashed var(--input); border-radius: .35rem; color: var(--muted-foreground) }
.square.winner { background: var(--gold); color: var(--on-gold); font-weight: 700; print-color-adjust: exact }

.legend { display: flex; flex-wrap: wrap; gap: .25rem 1.25rem; max-width: none; font-size: .8rem }
.legend span { display: flex; align-items: center; gap: .4rem }
