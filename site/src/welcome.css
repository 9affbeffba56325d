main {
  display: grid;
  grid-template-columns: repeat(auto-fit, minmax(min(20rem, 100%), 28rem));
  gap: 2rem 4rem;
  place-content: center;
  align-items: center;
  min-height: 100dvh;
  padding: 1.5rem;
  background: var(--blush);
}
h1 { font-size: clamp(2rem, 5vw, 3.25rem); line-height: 1.1 }
p { font-size: 1.05rem }
.name { display: flex; gap: .5rem; align-items: center; color: var(--primary-text); font: 1.3rem var(--font-heading) }
