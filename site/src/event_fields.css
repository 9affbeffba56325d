.pair, .times { display: grid; gap: 1rem }
.pair { grid-template-columns: repeat(auto-fit, minmax(13rem, 1fr)) }
.times { grid-template-columns: repeat(auto-fit, minmax(8.5rem, 1fr)) }
.picker { display: grid; gap: .375rem }
.picker > span { font-weight: 500 }
.picker :global(.field-error) { flex-basis: 100%; padding-inline: .5rem }

@media (max-width: 30rem) {
  .times > :global(:first-child) { grid-column: 1 / -1 }
}
