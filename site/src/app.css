.page {
  display: grid;
  grid-template-columns: minmax(0, 1fr);
  gap: 0.75rem;
  max-width: 100rem;
  margin: auto;
  padding: 0.75rem 1rem 2rem;
}

.masthead {
  display: flex;
  flex-wrap: wrap;
  align-items: center;
  justify-content: space-between;
  gap: 0.5rem 1.5rem;
}

h1 { margin: 0; font-size: 1.4rem; line-height: 1.2 }
hgroup p { margin: 0; color: var(--muted-foreground); font-size: 0.8rem }
.desk { display: grid; grid-template-columns: minmax(0, 1fr) 13rem; align-items: start; gap: 1rem }

@media (width < 52rem) {
  .desk { grid-template-columns: minmax(0, 1fr) }
}
main :global([role="tabpanel"]) { margin: 0; padding: 0 }
