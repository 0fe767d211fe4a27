.priorities {
  position: sticky;
  top: 1rem;
  display: flex;
  flex-direction: column;
  gap: 0.3rem;
  max-height: calc(100dvh - 2rem);
}

header { display: flex; align-items: center; justify-content: space-between }
h2 { margin: 0; font-size: 1.05rem }
p { margin: 0; color: var(--muted-foreground); font-size: 0.78rem; line-height: 1.35 }
.ranks { gap: 0; padding: 2px; overflow: auto }

.ranks :global(li) {
  min-height: 0;
  margin: 0;
  padding: 0;
  gap: 0.1rem;
  border: 0;
  background: none;
  box-shadow: none;
}

.activity {
  display: flex;
  align-items: center;
  justify-content: start;
  gap: 0.45rem;
  width: 100%;
  min-width: 0;
  padding: 0.25rem;
  border-radius: 0.4rem;
  font-size: 0.82rem;
}

.activity:hover { background: var(--card) }

.file {
  display: grid;
  justify-items: start;
  padding-top: 0.3rem;
  border-top: 1px solid var(--border);
}

.words { display: grid; min-width: 0; text-align: start }
.timings { color: var(--muted-foreground); font-size: 0.72rem; line-height: 1.2; white-space: normal }
.name { overflow: hidden; text-overflow: ellipsis; white-space: nowrap }

.code {
  flex: none;
  min-width: 2.1rem;
  padding: 0.05rem 0.3rem;
  border-radius: 0.3rem;
  font-size: 0.72rem;
  font-weight: 700;
  text-align: center;
}

@media (width < 52rem) {
  .priorities { position: static; max-height: none }
}
