.sheets {
  display: grid;
  grid-template-columns: repeat(auto-fit, minmax(11rem, 1fr));
  gap: 0.5rem;
  margin-bottom: 0.4rem;
}

.sheet {
  display: grid;
  align-content: start;
  justify-content: start;
  gap: 0.1rem;
  padding: 0.55rem 0.7rem;
  border: 1px solid var(--border);
  border-radius: 0.5rem;
  text-align: start;
  white-space: normal;
}

.sheet:hover { border-color: var(--primary); background: var(--paper) }
strong { display: flex; align-items: center; gap: 0.4rem; color: var(--primary-text) }
.sheet small { color: var(--muted-foreground); line-height: 1.3 }
