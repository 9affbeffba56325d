.weekend { display: grid; gap: .25rem; color: inherit; text-decoration: none; background: var(--blush) }
.weekend:hover { border-color: var(--primary) }
.weekend h3 { font-size: 1.6rem; color: var(--primary-text) }
.weekend > * { margin: 0 }
section { border-top: 1px solid var(--border) }
