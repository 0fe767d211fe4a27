.stages {
  display: grid;
  grid-template-columns: minmax(0, 1fr);
  gap: 0.3rem;
  padding-block: 0.6rem 0.8rem;
}

header {
  display: flex;
  flex-wrap: wrap;
  align-items: center;
  gap: 0.15rem 0.6rem;
  margin-top: 0.2rem;
}

h3 { display: flex; align-items: center; gap: 0.45rem; margin: 0; font-size: 0.9rem }
.effect { flex: 1 1 11rem; margin: 0; color: var(--muted-foreground); font-size: 0.8rem }

.step {
  display: grid;
  place-items: center;
  width: 1.2rem;
  height: 1.2rem;
  border-radius: 50%;
  background: var(--foreground);
  color: var(--background);
  font: 700 0.7rem var(--font-sans);
}

.changes { position: relative; height: 0.45rem; margin-bottom: 2px }
.changes span { position: absolute; inset-block: 0; min-width: 2px; border-radius: 1px }
