.mapping { width: min(38rem, 100vw - 2rem); max-width: none }
h2 { margin: 0; overflow-wrap: anywhere }

.choices {
  display: grid;
  grid-template-columns: repeat(auto-fill, minmax(10.5rem, 1fr));
  gap: 0.15rem;
}

.choices button {
  justify-content: start;
  overflow: hidden;
  padding-inline: 0.5rem;
  font-size: 0.85rem;
}

.cancel { align-self: end; justify-self: end }
