.rounding :global(td) { height: auto; padding-block: 0.3rem }
.rounding :global(table) { min-width: 46rem }
.name { display: flex; align-items: center; gap: 0.45rem }
.change { display: grid; grid-template-columns: 1fr 2.6rem; align-items: center; text-align: end }

.track {
  position: relative;
  height: 1rem;
  background: linear-gradient(var(--border) 0 0) center / 1px 100% no-repeat;
}

.bar {
  position: absolute;
  inset-block: 2px;
  left: 50%;
  border-radius: 0 3px 3px 0;
  background: #2a9d8f;
}

.bar.loss { right: 50%; left: auto; border-radius: 3px 0 0 3px; background: #e0694b }
.balance { margin: 0.6rem 0 0; color: var(--muted-foreground); font-size: 0.8rem }
