.workbench { display: grid; grid-template-columns: 12.5rem minmax(0, 1fr); align-items: start; gap: 1rem }
.workbench > :global(.diaries) { position: sticky; top: 1rem; max-height: calc(100dvh - 6rem) }
.sheets { display: grid; gap: 0.75rem; min-width: 0 }
.editor { padding-top: 0.5rem }
.editor header { display: flex; align-items: center; gap: 0.5rem; margin-bottom: 0.3rem }

.editor input {
  flex: 1;
  min-width: 0;
  margin-left: -0.4rem;
  padding-inline: 0.4rem;
  border-color: transparent;
  background: none;
  box-shadow: none;
  font: 700 1.25rem var(--font-heading);
}

.editor input:hover { border-color: var(--border) }

textarea {
  width: 100%;
  min-height: 6rem;
  max-height: 11.5rem;
  background: var(--paper);
  font: 1rem / 1.5 var(--font-heading);
}

@media (width < 70rem) {
  .workbench { grid-template-columns: minmax(0, 1fr) }
  .workbench > :global(.diaries) { position: static }
}
