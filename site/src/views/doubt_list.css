.doubts { overflow: auto; outline: none; font-size: 0.82rem; line-height: 1.35 }
h3 { margin: 0 0 0.35rem; font-size: 0.82rem }
p { margin: 0; overflow-wrap: anywhere }
ul { display: grid; gap: 0.35rem; margin: 0; padding: 0; list-style: none }
.clear { display: flex; align-items: center; gap: 0.4rem; color: light-dark(#27672f, #86cf8f) }

li {
  display: flex;
  flex-wrap: wrap;
  align-items: center;
  gap: 0.35rem;
  margin: 0;
  padding: 0.45rem 0.55rem;
  border-radius: 0.4rem;
  background: var(--attention);
}

li button { background: var(--card) }
li p { flex: 1 1 9rem }
