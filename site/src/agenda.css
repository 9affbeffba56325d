.day { --gap: .75rem; padding-top: 1rem }
.slot { display: grid; grid-template-columns: 6rem minmax(0, 1fr); gap: 1rem; break-inside: avoid }
.slot > article { display: grid; gap: .5rem; padding: 1rem 1.25rem }
.slot > article > :global(*) { max-width: none; margin: 0 }
.when { display: grid; margin: 0; align-content: start; padding-top: 1rem; text-align: end }
.when strong { font: 600 1.2rem var(--font-heading); color: var(--primary-text) }
.when small { color: var(--muted-foreground) }
.fact { display: flex; gap: .5rem }
.fact > p { max-width: none; margin: 0 }
.fact > :global(svg) { flex: none; margin-top: .15rem; color: var(--muted-foreground) }

@media (max-width: 40rem) {
  .slot { grid-template-columns: minmax(0, 1fr); gap: .25rem }
  .when { display: block; padding-top: .25rem; text-align: start }
}
