.shade-short { background: light-dark(#e4dccd, #454038) }
.shade-long { background: light-dark(#d3c1a0, #6f6148) }
.shade-day { background: light-dark(#e58a3c, #c9772e) }
.shade-days { background: light-dark(#9e1f16, #ff5c4d) }

.axis, .now { position: absolute; inset: 0 var(--after-band) 0 var(--before-band); pointer-events: none }
.axis { display: grid; grid-template-columns: repeat(7, minmax(0, 1fr)) }
.axis div { padding-left: min(.35rem, 1vw); border-left: 1px solid var(--border); color: var(--muted-foreground); font-size: min(.75rem, 3vw); white-space: nowrap }
.axis div:last-child { border-right: 1px solid var(--border) }
.axis b { color: var(--foreground) }
.now i { position: absolute; top: 1.4rem; bottom: 0; border-left: 1.5px solid var(--foreground) }
.now i::after { content: "Now"; position: absolute; top: 100%; translate: -50% 0; font-size: .7rem; font-style: normal; font-weight: 700 }

.plot { position: relative; min-width: 0 }
.band { position: relative; height: 12px; margin-block: 6px }
.piece, .cut { position: absolute; inset-block: 0 }
.piece, .cut, .swatch { print-color-adjust: exact }
.piece:hover { filter: brightness(.9) }
.piece:focus-visible { z-index: 1; outline: 2px solid var(--foreground); outline-offset: 1px }

/* An outing is a gap in the band. It's never too thin to see, and has a dot beneath it. If that
   takes more than the room that's left before midnight, it moves back to stay under its own day. */
.cut { min-width: 3px; margin-left: min(0px, var(--room, 3px) - 3px); background: var(--background) }
.cut::after { content: ""; position: absolute; top: calc(100% + 1px); left: calc(50% - 2px); width: 4px; height: 4px; border-radius: 50%; background: var(--outing) }

.annotation { padding-top: .4rem; font: italic .9rem/1.25 var(--font-heading) }
.annotation span { padding-inline: .15rem; background: var(--background); box-decoration-break: clone }
.annotation b { color: var(--red); font-size: 1.05rem; font-style: normal }
.from-end { text-align: right }
.bracket { height: 5px; margin-block: 2px -4px; border: 1px solid var(--foreground); border-bottom: 0 }

.key { display: flex; flex-wrap: wrap; gap: .35rem 1.1rem; margin: 0; padding: 0; font-size: .8rem; list-style: none }
.key li { display: flex; align-items: center; gap: .4rem; margin: 0 }
.swatch { position: relative; width: 1.4rem; height: 10px }
.swatch .cut { left: calc(50% - 1.5px) }

@media (max-width: 40rem) {
  .now { display: none }
}
