@import "stet/look";

/* The look is a newspaper's: ink on warm paper, with red kept for the dogs who wait too long. */
@palette { color: #a8321c; gray: warm; buttons: ink }

:root {
  --font-heading: Charter, "Iowan Old Style", Georgia, "Liberation Serif", serif;
  --radius: 6px;
  --green: light-dark(#2f7d4f, #6cc08b);
  --amber: light-dark(#c98400, #f0b53f);
  --red: light-dark(#b3261e, #f2796f);
}

h1 { font-size: 2rem; font-weight: 700 }
h2 { font-size: 1.35rem; font-weight: 700 }
.brand { font: 700 1.25rem var(--font-heading) }
.me { display: flex; text-decoration: none }
.big { width: 100%; min-height: 3.25rem; font-size: 1.1rem }
.column { width: 100%; max-width: 36rem; margin-inline: auto; --gap: 1.5rem }
.span { display: grid }
del { color: var(--muted-foreground) }
.slim { max-width: 32rem }
.pair { display: grid; grid-template-columns: repeat(auto-fit, minmax(10rem, 1fr)); gap: 1rem }

.kicker { color: var(--primary-text); font-size: .75rem; font-weight: 700; letter-spacing: .08em; text-transform: uppercase }
.wait { font-weight: 600; font-variant-numeric: tabular-nums; white-space: nowrap }
.too-long { color: var(--red) }

/* A row of large choices, for a thumb. */
.choices { display: grid; grid-template-columns: repeat(auto-fit, minmax(8.5rem, 1fr)); gap: .5rem; padding: 0; border: 0 }
.choices label { padding: .8rem; border: 1px solid var(--input); border-radius: var(--radius); cursor: pointer }
.choices label:has(:checked) { border-color: var(--foreground); background: var(--muted); font-weight: 600 }

/* Handling levels */
.level { display: inline-flex; align-items: center; gap: .4em; white-space: nowrap }
.level-mark { display: inline-block; flex: none; width: .7em; height: .7em; print-color-adjust: exact }
.level-green { background: var(--green); border-radius: 50% }
.level-amber { background: var(--amber) }
.level-red { background: var(--red); clip-path: polygon(50% 0, 100% 100%, 0 100%); scale: 1.2 }

.segmented { justify-self: start; align-self: start }
.segmented button { gap: .4em }

/* Signing in */
.masthead { padding-block: 2rem 1rem; border-bottom: 3px double; font-family: var(--font-heading); text-align: center }
.masthead p:first-child { display: flex; align-items: center; justify-content: center; gap: .3em; font-size: clamp(2rem, 9vw, 3rem); font-weight: 700 }
.masthead svg { width: .8em; height: .8em; color: var(--primary-text) }
.masthead p:last-child { color: var(--muted-foreground); font-size: 1.1rem; font-style: italic }
.sign-in { width: 100%; max-width: 24rem; margin-inline: auto }
.signed-out { visibility: hidden }
.sign-in-again { width: 26rem; border: 0; background: none; box-shadow: none }
.sign-in-again[open] { display: grid; gap: 1rem }
.sign-in-again > .row { order: -1 }
.sign-in-again::backdrop { background: var(--background) }
fieldset[name=code] { display: contents }
