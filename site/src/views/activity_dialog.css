.activity { width: min(34rem, 100vw - 2rem); max-width: none }
h2 { margin: 0 }
.naming { display: grid; grid-template-columns: minmax(0, 1fr) 7rem; gap: 0.75rem }
.phrases, .minutes { display: grid; align-content: start; gap: 0.35rem }
.timings { display: grid; grid-template-columns: repeat(2, minmax(0, 1fr)); gap: 0.75rem }
.remove { margin-inline-end: auto }
.colors { display: flex; flex-flow: row wrap; gap: 0.3rem }

.colors input {
  appearance: none;
  width: 1.4rem;
  height: 1.4rem;
  margin: 0;
  border: 0;
  border-radius: 0.35rem;
  background-image: none;
  cursor: pointer;
}

.colors input:checked { outline: 2px solid var(--foreground); outline-offset: 2px }
