.draft { border: 1px dashed var(--muted-foreground); background: none; box-shadow: none }
.hidden-from { color: var(--hush); background: var(--hush-tint) }
.facts { display: flex; flex-wrap: wrap; gap: .35rem 1.5rem }
