@import "stet/look";

@palette { color: #4a4fb0; gray: warm }

:root {
  --font-heading: "Iowan Old Style", "Palatino Linotype", Palatino, Charter, "Bitstream Charter", Georgia, serif;
  --paper: light-dark(#f6f3ec, #12100d);
  --track: light-dark(#f1eee7, #2a2722);
  --attention: light-dark(#fdefc8, #3a3120);
  --unknown: light-dark(#c9c5bc, #5c5850);
}

html, body { background: var(--paper) }

.panel {
  min-width: 0;
  padding: 0.9rem 1rem;
  border: 1px solid var(--border);
  border-radius: 0.75rem;
  background: var(--card);
}

.panel > h2 { margin: 0 0 0.5rem; font: 700 1.15rem var(--font-heading) }
.panel tr, .panel th { --row-background: var(--card); --background: var(--card) }

/* A codebook may have any number of doubles to name. */
.toast[data-kind="warning"] { max-height: 60vh; align-items: start; overflow-y: auto }
