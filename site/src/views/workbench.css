.workbench {
  display: grid;
  grid-template-columns: 12.5rem minmax(0, 1fr);
  align-items: start;
  gap: 1rem;
}

.workbench > :global(.diaries) { position: sticky; top: 1rem; max-height: calc(100dvh - 6rem) }
.empty { gap: 0.75rem; padding-block: 4rem }
.sheets { display: grid; gap: 0.75rem; min-width: 0 }

.editor {
  display: grid;
  grid-template-columns: minmax(0, 1fr) minmax(0, 30%);
  column-gap: 0.9rem;
  padding-top: 0.5rem;
}

.editor > :global(.doubts) { height: 0; min-height: 100% }

.editor header {
  grid-column: 1 / -1;
  display: flex;
  align-items: center;
  gap: 0.5rem;
  margin-bottom: 0.3rem;
}

.editor input {
  flex: 1;
  min-width: 0;
  margin-left: -0.4rem;
  padding-inline: 0.4rem;
  border-color: transparent;
  background: none;
  box-shadow: none;
  font: 700 1.25rem var(--font-heading);
}

.editor input:hover { border-color: var(--border) }

textarea {
  width: 100%;
  height: 10.5rem;
  field-sizing: fixed;
  background: var(--paper);
  font: 0.98rem / 1.4 var(--font-heading);
}

@media (width < 70rem) {
  .workbench { grid-template-columns: minmax(0, 1fr) }
  .workbench > :global(.diaries) { position: static }
}

@media (width < 40rem) {
  .editor { grid-template-columns: minmax(0, 1fr); row-gap: 0.5rem }
  .editor > :global(.doubts) { height: auto; min-height: 0 }
  textarea { height: 14rem }
}
