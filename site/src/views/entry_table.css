.written {
  font-family: var(--font-heading);
  font-size: 0.95rem;
  white-space: normal;
  overflow-wrap: anywhere;
}

.time { font-variant-numeric: tabular-nums; white-space: nowrap }
.basis { display: block; line-height: 1.2; color: var(--muted-foreground) }
.entries :global(td) { padding-block: 0.25rem; text-overflow: clip; white-space: normal }

.chip {
  display: inline-flex;
  align-items: center;
  gap: 0.35rem;
  max-width: 100%;
  margin: 1px;
  padding: 0.1rem 0.5rem;
  border: 1px solid var(--border);
  border-radius: 1rem;
  font-size: 0.8rem;
  text-align: start;
  white-space: normal;
}

.chip:hover { border-color: var(--primary) }
.uncoded { border: 1px dashed var(--muted-foreground) }
