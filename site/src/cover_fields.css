.cover { border-top: 3px solid var(--hush) }
h2 { color: var(--hush) }
.escort { --gap: 1rem; --column-width: 13rem }
