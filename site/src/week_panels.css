section { display: grid; align-content: start; gap: .5rem; padding-top: .75rem; border-top: 1px solid var(--foreground) }
section > * { margin: 0 }
.rate { display: grid; grid-template-columns: 5rem 1fr }
.rate > div { display: flex; align-items: center; gap: .5rem }
.bar { height: 1rem; print-color-adjust: exact }
.bar-green { background: var(--green) }
.bar-amber { background: var(--amber) }
.bar-red { background: var(--red) }
