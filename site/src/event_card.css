.draft { border-style: dashed; background: none; box-shadow: none }
.hidden-from { color: var(--hush); background: var(--hush-tint) }
