.paste { width: min(42rem, 100vw - 2rem); max-width: none }
h2, p { margin: 0 }
textarea { width: 100%; min-height: 10rem; max-height: 35dvh; font: 1rem / 1.5 var(--font-heading) }
.preview { display: grid; gap: 0.3rem; margin: 0; padding: 0; list-style: none }
.preview:empty { display: none }

.preview li {
  display: grid;
  grid-template-columns: 8rem 1fr 4.5rem;
  align-items: center;
  gap: 0.75rem;
  margin: 0;
}

.preview strong { overflow: hidden; text-overflow: ellipsis; white-space: nowrap }
.end { margin-inline-start: auto }
