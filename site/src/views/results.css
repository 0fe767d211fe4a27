.results { display: grid; grid-template-columns: minmax(0, 1fr); gap: 0.75rem }
.stats { margin: 0 }
.stats dd { font-family: var(--font-heading) }

.uncoded {
  display: flex;
  flex-wrap: wrap;
  align-items: center;
  gap: 0.4rem 0.6rem;
  padding: 0.6rem 1rem;
  border-radius: 0.75rem;
  background: var(--attention);
  font-size: 0.85rem;
}

.uncoded button { max-width: 100%; overflow: hidden; background: var(--card) }
.stats > div { padding-top: 0; border-top: 0 }
