.scrubber { position: relative; cursor: crosshair; touch-action: pan-y; user-select: none }

.cursor {
  position: absolute;
  inset-block: -2px;
  width: calc(100% / 144);
  border-radius: 1px;
  box-shadow: 0 0 0 1px var(--card), 0 0 0 2px var(--foreground);
  pointer-events: none;
}

.magnifier {
  display: flex;
  flex-wrap: wrap;
  gap: 0.3rem 1rem;
  padding: 0.4rem 0.6rem;
  border-radius: 0.5rem;
  background: var(--paper);
}

.slots {
  display: grid;
  flex: 3 1 22rem;
  grid-template-columns: repeat(7, minmax(0, 1fr));
  align-self: center;
}

.slot {
  display: grid;
  grid-template-columns: minmax(0, 1fr);
  gap: 2px;
  padding: 1px 2px 3px;
  border-radius: 0.3rem;
  text-align: start;
}

.slot[aria-pressed="true"] { background: var(--card); box-shadow: 0 0 0 1.5px var(--foreground) }

.slot small {
  color: var(--muted-foreground);
  font-size: 0.68rem;
  font-variant-numeric: tabular-nums;
}

.minutes { display: grid; grid-template-columns: repeat(10, 1fr); column-gap: 1px; height: 0.9rem }

.code {
  overflow: hidden;
  border-radius: 3px;
  font-size: 0.72rem;
  font-weight: 700;
  line-height: 1.3rem;
  text-align: center;
}

.telling { flex: 2 1 15rem; min-height: 4.2rem }
header { display: flex; align-items: center }
h3 { flex: 1; margin: 0; font-size: 0.85rem }
.story { margin: 0; font-size: 0.8rem; line-height: 1.35 }
