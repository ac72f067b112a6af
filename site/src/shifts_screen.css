.report { display: grid; grid-template-columns: minmax(0, 3fr) minmax(0, 2fr); align-items: start; gap: 2rem 2.5rem }
.report > * { margin-block: 0 }

.grid { display: grid; grid-template-columns: 2.6rem minmax(0, 1fr); align-items: center; gap: 10px 4px }
.cells { display: grid; grid-template-columns: repeat(3, minmax(0, 1fr)); gap: 4px }
.closed { padding: .6rem }
.shift { display: grid; width: 100%; font-size: .85rem; line-height: 1.25; text-align: start; white-space: normal; overflow-wrap: anywhere }
.shift small, .when small { color: var(--muted-foreground) }
.cell { display: flex; flex-wrap: wrap; align-content: start; align-items: center; justify-content: space-between; gap: .25rem .5rem; height: auto; padding: .45rem .6rem; border-radius: 3px; background: var(--muted); cursor: pointer }
.cell.recurs { background: color-mix(in srgb, var(--red) 14%, var(--background)) }
.cell:hover, .cell[aria-pressed=true] { box-shadow: inset 0 0 0 2px var(--foreground) }
.count { color: var(--muted-foreground); font-size: .85rem }
.recurs .count { color: var(--red); font-weight: 700 }

.marks { display: flex; gap: 3px }
.mark { flex: none; width: 1rem; height: 1rem; print-color-adjust: exact }
.mark-unqualified { background: var(--red) }
.mark-nobody { border: 3px solid var(--red) }
.mark-covered { background: light-dark(#d3c9b6, #5b5347) }
.mark-blank { border: 1px dashed var(--input) }
.mark-closed { border: 1px solid var(--muted-foreground); background: repeating-linear-gradient(-45deg, var(--muted-foreground) 0 1px, transparent 1px 4px) }

.legend { display: flex; flex-wrap: wrap; gap: .35rem 1.1rem; margin: 0; padding: 0; font-size: .8rem; list-style: none }
.legend li, .when { display: flex; align-items: center; gap: .5rem; margin: 0 }

.sitting { display: grid; gap: .4rem; margin: 0; padding-top: .9rem; border-top: 1px solid var(--border) }
.when { flex-wrap: wrap; row-gap: 0; overflow-wrap: anywhere }
.when a { color: inherit; font-weight: 700 }
.names { display: grid; grid-template-columns: 5.5rem 1fr; align-items: baseline }
.names small { color: var(--muted-foreground) }
.names > span { display: flex; flex-wrap: wrap; gap: .1rem .9rem }
.remedy { font-size: .85rem }

@media (max-width: 56rem) {
  .report { grid-template-columns: minmax(0, 1fr) }
}
