form { justify-items: end; gap: .25rem; max-width: 18rem; margin-inline-start: auto; white-space: normal; text-align: start }
input { width: 4.5rem; text-align: end }
form :global(.field-error) { width: 7rem }
