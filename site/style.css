@import "stet/look";

/* Fairway green on scorecard paper, with gold kept for skins. */
@palette { color: #1d6b43; gray: warm }

:root {
  --font-heading: "Iowan Old Style", "Palatino Linotype", Palatino, Georgia, serif;
  --fairway: #14452f;
  --on-fairway: #f7f3e6;
  --gold: #f0c14b;
  --on-gold: #3a2a00;
  --carry: light-dark(#cfe5f5, #244760);
  --on-carry: light-dark(#123a57, #dcedfa);
}

html, body { background: light-dark(#f7f5ee, var(--background)) }
h1, h2, h3, p, .list > li > div { overflow-wrap: anywhere }
.my-name { max-width: 16rem; overflow: hidden; text-overflow: ellipsis }
.list:empty { display: none }

/* The look would cut a row's small print off after one line, with no way to read the rest. */
.list small { white-space: normal }

/* On a narrow screen, a row's controls go below its name. */
.wrapping > li { flex-wrap: wrap; align-items: center }
.wrapping > li > div { flex: 1 1 9rem }
.handicap-form { flex: 0 1 auto; margin-inline-start: auto }
.handicap-form input { flex: none; width: 6.5rem }

.with-sidebar { display: grid; grid-template-columns: minmax(0, 1fr); gap: 1rem; align-items: start }
@media (min-width: 56rem) {
  .with-sidebar { grid-template-columns: minmax(0, 1fr) 23rem }
}

.short-form { max-width: 28rem }
.lone-card { width: 100%; max-width: 30rem; margin: 2rem auto }
.emblem { width: 2.5rem; height: 2.5rem; color: var(--primary-text) }

/* Signing in */
.sign-in { width: 100%; max-width: 24rem; margin-inline: auto }
.signed-out { visibility: hidden }
.sign-in-again { width: 26rem; border: 0; background: none; box-shadow: none }
.sign-in-again[open] { display: grid; gap: 1rem }
.sign-in-again > .row { order: -1 }
.sign-in-again::backdrop { background: var(--background) }
fieldset[name=code] { display: contents }
