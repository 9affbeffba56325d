.preview { --gap: 1.5rem; width: 100%; margin-inline: auto }
