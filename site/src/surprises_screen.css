.envelopes { display: grid; grid-template-columns: repeat(auto-fill, minmax(min(24rem, 100%), 1fr)); gap: 1.25rem }
article { display: flex; flex-direction: column }
.for { font: italic 1.1rem var(--font-heading); color: var(--primary-text) }
.opened { border-color: var(--gold); background: var(--blush) }
.last { margin-top: auto }
.last > .primary { width: 100%; min-height: 2.9rem; font-size: 1.05rem }
