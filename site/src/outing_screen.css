.revisions { display: grid; margin: 0; padding: 0; list-style: none; overflow-wrap: anywhere }
.revisions li { position: relative; display: grid; gap: .25rem; margin: 0 0 0 .4rem; padding: 0 0 1.5rem 1.25rem; border-left: 2px solid var(--border) }
.revisions li:last-child { padding-bottom: 0; border-color: transparent }
.revisions li::before { content: ""; position: absolute; top: .3rem; left: calc(-.4rem - 1px); width: .8rem; height: .8rem; border: 2px solid var(--muted-foreground); border-radius: 50%; background: var(--background) }
.revisions .stands::before { border-color: var(--primary); background: var(--primary) }
.revisions p { margin: 0 }
.when { font: 700 1.25rem var(--font-heading) }
.when del { font-weight: 400; text-decoration-thickness: 1px }
h1 a { color: inherit }
