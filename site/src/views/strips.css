.swatch {
  display: inline-block;
  flex: none;
  width: 0.8rem;
  height: 0.8rem;
  border-radius: 0.25rem;
  box-shadow: inset 0 0 0 1px rgb(0 0 0 / 0.12);
}

.axis {
  position: relative;
  height: 1.1rem;
  container-type: inline-size;
  color: var(--muted-foreground);
  font-size: 0.7rem;
  font-variant-numeric: tabular-nums;
}

.axis span { position: absolute; translate: -50% }
.axis span:first-child { translate: 0 }
.axis span:last-child { translate: -100% }

@container (width < 40rem) {
  .axis span:nth-child(even) { display: none }
}

.strip { display: grid; gap: 2px }
.lane { position: relative; overflow: hidden; border-radius: 4px }
.lane.secondary { height: var(--secondary-height, 0.5rem); border-radius: 0 }
.lane.secondary span { display: none }

/* A faint line marks every second hour. */
.lane.main {
  height: var(--main-height, 1.9rem);
  background: linear-gradient(to right, var(--border) 1px, transparent 0) 0 / calc(100% / 12) var(--track);
}

.lane.main + .lane.main { height: 1.2rem }

.band {
  position: absolute;
  inset-block: 0;
  display: flex;
  align-items: center;
  container-type: inline-size;
  background-color: var(--fill);
  font-size: 0.72rem;
  font-weight: 600;
}

.secondary .band { border-radius: 2px }

.band span {
  overflow: hidden;
  padding-inline: 0.35rem;
  text-overflow: ellipsis;
  white-space: nowrap;
}

@container (width < 2.9rem) {
  .band span { display: none }
}

.inferred {
  background-image: repeating-linear-gradient(135deg, transparent 0 4px, rgb(255 255 255 / 0.26) 0 7px);
  box-shadow: inset 1px 0 var(--card);
}

/* A dotted line marks what a usual length or an own limit decided. */
.main .assumed { border-bottom: 3px dotted }

/* A lone start or end is a pin that fades toward the side that isn't known. */
.opening, .closing { min-width: 1.5% }

.opening {
  background: linear-gradient(to right, var(--fill) 3px, color-mix(in srgb, var(--fill) 45%, transparent) 0, transparent);
}

.closing {
  background: linear-gradient(to left, var(--fill) 3px, color-mix(in srgb, var(--fill) 45%, transparent) 0, transparent);
  translate: -100%;
}

.long-gap {
  justify-content: center;
  border: 1px dashed var(--muted-foreground);
  border-radius: 4px;
  background: var(--card);
  color: var(--muted-foreground);
  font-weight: 500;
}

/* Hairlines cut the last strip into its 144 slots. They stop short of the labels. */
.slotted .lane.main::after {
  content: "";
  position: absolute;
  inset: auto 0 0;
  height: 0.4rem;
  background: linear-gradient(to right, var(--card) 1px, transparent 0) 0 / calc(100% / 144);
  pointer-events: none;
}

.thumbnail {
  width: 100%;
  height: 0.7rem;
  border-radius: 3px;
  background: var(--border);
  shape-rendering: crispEdges;
}
