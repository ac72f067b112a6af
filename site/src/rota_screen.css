.list .sitting { align-items: start }
.sitting p { margin: 0 }
.title, .names { display: flex; flex-wrap: wrap; align-items: center; gap: .1rem .7rem }
.sitting .names { margin-top: .3rem; font-size: .85rem }
.names .level { white-space: normal }
.uncovered b { color: var(--red) }
.begun .title b, .closed .title b { color: var(--muted-foreground) }
.closure { margin: .4rem 0; padding: .4rem .6rem; border-radius: 3px; background: var(--muted); overflow-wrap: anywhere }
