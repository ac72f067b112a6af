@import "stet/look";

/* The look is a newspaper's: ink on warm paper, with red kept for the dogs who wait too long. */
@palette { color: #a8321c; gray: warm; buttons: ink }

:root {
  --font-heading: Charter, "Iowan Old Style", Georgia, "Liberation Serif", serif;
  --radius: 6px;
  --outing: light-dark(#1d6b86, #74c4e0);
  --green: light-dark(#2f7d4f, #6cc08b);
  --amber: light-dark(#c98400, #f0b53f);
  --red: light-dark(#b3261e, #f2796f);
}

h1 { font-size: 2rem; font-weight: 700 }
h2 { font: 700 1.35rem/1.25 var(--font-heading) }
.brand { font: 700 1.25rem var(--font-heading); white-space: nowrap }
.empty { gap: .75rem }
.me { display: flex; text-decoration: none }
.big { width: 100%; min-height: 3.25rem; font-size: 1.1rem }
.column { width: 100%; max-width: 36rem; margin-inline: auto; --gap: 1.5rem }
.span { display: grid }
del { color: var(--muted-foreground) }
.slim { max-width: 32rem }
.pair { display: grid; grid-template-columns: repeat(auto-fit, minmax(10rem, 1fr)); gap: 1rem }

.kicker { color: var(--primary-text); font-size: .75rem; font-weight: 700; letter-spacing: .08em; text-transform: uppercase }
.wait { font-weight: 600; font-variant-numeric: tabular-nums; white-space: nowrap }
.too-long { color: var(--red) }

/* A row of large choices, for a thumb. */
.choices { display: grid; grid-template-columns: repeat(auto-fit, minmax(8.5rem, 1fr)); gap: .5rem; padding: 0; border: 0 }
.choices label { padding: .8rem; border: 1px solid var(--input); border-radius: var(--radius); cursor: pointer }
.choices label:has(:checked) { border-color: var(--foreground); background: var(--muted); font-weight: 600 }

/* A story: a headline, its standfirst, and a graphic. */
.lede { display: grid; gap: .75rem; max-width: 58rem; padding-bottom: .75rem }
.lede > *, .graphic p, .graphic h2 { max-width: none; margin-block: 0 }
.lede h1 { font-size: clamp(1.75rem, 4.4vw, 3.1rem); line-height: 1.08; letter-spacing: -.015em; overflow-wrap: anywhere }
.lede h1 + p { color: var(--muted-foreground); font: clamp(1.05rem, 2vw, 1.25rem)/1.45 var(--font-heading) }
.graphic { display: grid; gap: 1rem; margin-inline: 0; padding-top: .75rem; border-top: 2px solid var(--foreground) }
.graphic figcaption { display: flex; flex-wrap: wrap; align-items: baseline; justify-content: space-between; gap: .5rem 2rem; color: inherit }
.source { color: var(--muted-foreground); font-size: .8rem }

/* The rota and the timetable: days, each with a list of its shifts. */
.shifts-by-day { display: grid; grid-template-columns: repeat(auto-fill, minmax(min(20rem, 100%), 1fr)); gap: 1.5rem 2.5rem }
.shifts-by-day > .day { display: block; margin: 0; padding: .6rem 0 0; border-top: 2px solid var(--foreground) }
.shifts-by-day > .day > header { display: flex; align-items: center; justify-content: space-between; gap: 1rem; margin: 0 }
.shifts-by-day > .day h2, .shifts-by-day > .day .list { margin: 0 }
.shifts-by-day > .day li { flex-wrap: nowrap }
.shifts-by-day > .day li > div { flex: 1; min-width: 0; overflow-wrap: anywhere }

/* Bands, each with a label before it and a figure after. On a phone those go above it. */
.bands { --before-band: 9.5rem; --after-band: 5rem; position: relative; margin-bottom: .75rem; padding-top: 1.5rem }
.line { position: relative; display: grid; grid-template-columns: var(--before-band) 1fr var(--after-band); align-items: end }
.who, .figure { font-size: .875rem; line-height: 24px }
.who { display: flex; align-items: center; gap: .45rem; min-width: 0; padding-right: .5rem; white-space: nowrap }
.who a { overflow: hidden; color: inherit; font-weight: 500; text-decoration: none; text-overflow: ellipsis }
.who a:hover { text-decoration: underline }
.who small { color: var(--muted-foreground) }
.figure { text-align: right }
.figure-title { position: absolute; top: 0; right: 0; font-size: .75rem; font-weight: 700 }
.out-now { color: var(--outing); font-weight: 600 }

@media (max-width: 40rem) {
  .bands { --before-band: 0px; --after-band: 0px }
  .line { grid-template-columns: 1fr auto; margin-top: .35rem }
  .line > div { grid-area: 2 / 1 / 3 / 3; margin-top: -6px }
  .who, .figure { background: var(--background) }
  .figure-title { display: none }
}

/* On a tablet, the staff's seven links only fit beside the name without their icons. */
@media (48rem <= width < 60rem) {
  .shell > header nav svg { display: none }
}

/* Handling levels */
.level { display: inline-flex; align-items: center; gap: .4em; white-space: nowrap }
.level-mark { display: inline-block; flex: none; width: .7em; height: .7em; print-color-adjust: exact }
.level-green { background: var(--green); border-radius: 50% }
.level-amber { background: var(--amber) }
.level-red { background: var(--red); clip-path: polygon(50% 0, 100% 100%, 0 100%); scale: 1.2 }

.segmented { justify-self: start; align-self: start }
.segmented button { gap: .4em }

/* Signing in */
.masthead { margin-bottom: 2rem; padding-block: 2rem 1rem; border-bottom: 3px double; font-family: var(--font-heading); text-align: center }
.masthead p { max-width: none; margin: 0 }
.masthead p:first-child { display: flex; align-items: center; justify-content: center; gap: .3em; font-size: clamp(2rem, 9vw, 3rem); font-weight: 700 }
.masthead svg { width: .8em; height: .8em; color: var(--primary-text) }
.masthead p:last-child { color: var(--muted-foreground); font-size: 1.1rem; font-style: italic }
.sign-in button { width: 100%; min-height: 2.5rem }
.sign-in { width: 100%; max-width: 24rem; margin-inline: auto }
.signed-out { visibility: hidden }
.sign-in-again { width: 26rem; border: 0; background: none; box-shadow: none }
.sign-in-again[open] { display: grid; gap: 1rem }
.sign-in-again > .row { order: -1 }
.sign-in-again::backdrop { background: var(--background) }
fieldset[name=code] { display: contents }
