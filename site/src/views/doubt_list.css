.doubts {
  display: flex;
  flex-direction: column;
  overflow: auto;
  outline: none;
  font-size: 0.82rem;
  line-height: 1.35;
}

.heading { display: flex; flex-wrap: wrap; justify-content: space-between; margin-bottom: 0.35rem }
h3 { margin: 0; font-size: 0.82rem; line-height: inherit }

.more {
  display: flex;
  align-items: center;
  gap: 0.2rem;
  min-height: 0;
  padding: 0 0.5rem;
  border-radius: 1rem;
  background: var(--primary);
  color: var(--primary-foreground);
  font: inherit;
  font-weight: 600;
}

p { margin: 0; overflow-wrap: anywhere }
ul { display: grid; gap: 0.35rem; margin: 0; padding: 0; list-style: none; overflow: auto }
.clear { display: flex; align-items: center; gap: 0.4rem; color: light-dark(#27672f, #86cf8f) }

li {
  display: flex;
  flex-wrap: wrap;
  align-items: center;
  gap: 0.35rem;
  margin: 0;
  padding: 0.45rem 0.55rem;
  border-radius: 0.4rem;
  background: var(--attention);
}

li button { background: var(--card) }
li p { flex: 1 1 9rem }
