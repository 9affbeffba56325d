.up-next { display: grid; gap: .35rem; border: 0; background: var(--primary); color: var(--primary-foreground); font-size: 1.1rem }
p { margin: 0 }
.news { display: flex; gap: .6rem; align-items: center; border-color: var(--gold); font: italic 600 1.3rem var(--font-heading); text-decoration: none }
