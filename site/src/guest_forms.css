.icon { min-width: 2.25rem; margin-inline: 0 }
.editor { text-align: start; white-space: normal }

@media (min-width: 44rem) {
  .add-guest { grid-template-columns: 1fr 1fr auto; align-items: end; max-width: none }
  .add-guest > button { align-self: end }
  .add-guest :global(.form-error) { grid-column: 1 / -1 }
}
