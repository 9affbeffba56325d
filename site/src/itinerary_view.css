.title-card {
  display: grid;
  gap: .5rem;
  justify-items: center;
  padding: 2.25rem 1.5rem;
  border-radius: var(--radius);
  outline: 1px solid color-mix(in srgb, var(--primary) 30%, transparent);
  outline-offset: -.6rem;
  background: var(--blush);
  text-align: center;
}
.title-card > :global(svg) { width: 1.75rem; height: 1.75rem; color: var(--primary-text) }
.title-card > * { margin: 0 }
.title-card h1 { font-size: clamp(2.2rem, 7vw, 3.2rem); color: var(--primary-text) }
.for { font: italic 1.2rem var(--font-heading) }
.note { white-space: pre-line }
.journey { display: flex; gap: .5rem; align-items: center; margin-inline-start: 8.25rem }
.journey > :global(svg) { flex: none }
.revealed { scroll-margin-top: 7rem; border-color: var(--gold); background: var(--blush) }
.surprise { display: flex; flex-wrap: wrap; gap: .4rem; align-items: center; color: var(--primary-text) }
.surprise strong { font: italic 600 1.5rem var(--font-heading) }

@media (prefers-reduced-motion: no-preference) {
  .revealed { animation: turn-over .7s ease-out }
}

@keyframes turn-over {
  from { transform: perspective(50rem) rotateX(90deg) }
}

@media (max-width: 40rem) {
  .journey { margin-inline-start: 0 }
}
