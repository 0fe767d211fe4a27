.overview { --main-height: 1.35rem; --secondary-height: 0.25rem }
.chart, .day { display: grid; grid-template-columns: 9.5rem minmax(0, 1fr); gap: 0.75rem }

.tempogram {
  display: block;
  width: 100%;
  height: 12rem;
  margin-bottom: 0.3rem;
  border-radius: 4px;
  background: var(--track);
  shape-rendering: crispEdges;
}

.census { max-height: 13rem; overflow: auto; font-size: 0.8rem }
h3 { margin: 0 0 0.25rem; font-size: 0.9rem }
ul { margin: 0 0 0.4rem; padding: 0; list-style: none }
li { display: flex; align-items: center; gap: 0.4rem; margin: 0 }
.days { max-height: 24rem; margin-top: 0.4rem }

/* Both leave room for a scroll bar, so that their time axes line up. */
.chart, .days {
  padding-top: 4px;
  overflow: hidden auto;
  scrollbar-gutter: stable;
  scrollbar-width: thin;
}

.day { align-items: start; min-height: 2.1rem; padding-bottom: 0.25rem }

.day .link {
  display: block;
  overflow: hidden;
  font-size: 0.82rem;
  text-align: start;
  text-overflow: ellipsis;
  white-space: nowrap;
}

@media (width < 40rem) {
  .chart, .day { grid-template-columns: minmax(0, 1fr); gap: 0.2rem }
  .census { order: 1; height: 8rem }
}
