.up-next { display: grid; gap: .35rem; border: 0; background: var(--primary); color: var(--primary-foreground); font-size: 1.1rem }
p { margin: 0 }
