.diaries { display: flex; flex-direction: column; gap: 0.5rem; min-width: 0 }
header { display: flex; align-items: center; justify-content: space-between }
h2 { margin: 0; font-size: 1.05rem }
ul { min-height: 0; margin: 0; padding: 2px; overflow: auto; list-style: none }
.link { align-self: start; color: var(--muted-foreground) }

.diary {
  display: grid;
  grid-template-columns: minmax(0, 1fr) auto;
  gap: 0.35rem;
  width: 100%;
  margin-bottom: 0.25rem;
  padding: 0.5rem 0.6rem 0.6rem;
  border: 1px solid transparent;
  border-radius: 0.6rem;
  text-align: start;
}

.diary:hover { background: var(--card) }
.diary[aria-current="true"] { border-color: var(--primary); background: var(--card) }
.diary > :global(.thumbnail) { grid-column: 1 / -1 }

.title {
  overflow: hidden;
  font-size: 0.85rem;
  font-weight: 600;
  text-overflow: ellipsis;
  white-space: nowrap;
}

@media (width < 70rem) {
  ul { max-height: 9.5rem }
}
