.phone { display: grid; gap: .75rem; width: 100%; max-width: 32rem; margin-inline: auto }
.phone > * { min-width: 0 }
.phone > *, .ticket p, .ticket h1 { margin-block: 0 }
.ticket > :global(form) { margin-block: 0 }
.phone > h2 { margin-top: 1rem }
.clearance { display: flex; justify-content: center; gap: .5em }

.ticket { --gap: .9rem; border-top: 4px solid var(--primary-text); overflow-wrap: anywhere }
.ticket.is-out { border-top-color: var(--green) }
.is-out .kicker { color: var(--green) }
.heading { display: flex; align-items: start; justify-content: space-between; gap: 1rem }
.heading h1 { font-size: 2.6rem; line-height: 1.15 }
.ticket .kennel { display: grid; flex: none; padding: .4rem .8rem; border: 2px solid; border-radius: var(--radius); text-align: center }
.kennel b { font-size: 1.5rem; line-height: 1.1 }
.clock { padding-block: .5rem; border-block: 1px solid var(--border) }
.clock :global(.wait) { font: 700 2rem var(--font-heading) }
.advice { font: 1.1rem/1.45 var(--font-heading) }
.last { color: var(--muted-foreground) }

.list li { flex-wrap: nowrap; align-items: center; gap: .6rem }
.list li > div { flex: 1; min-width: 0; overflow-wrap: anywhere }
.list a { color: inherit; font-weight: 600; text-decoration: none }
