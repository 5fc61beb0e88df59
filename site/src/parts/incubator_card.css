.incubator { display: grid; gap: 0.9rem 2rem; grid-template-columns: minmax(0, 1fr); }
header {
  grid-column: 1 / -1;
  display: flex;
  align-items: center;
  justify-content: space-between;
  margin: 0;
}

h3 { margin: 0; font-size: 1.35rem; }

.incubator > :global(.chart) { align-self: center; }

@media (min-width: 58rem) {
  .incubator:has(:global(.chart)) { grid-template-columns: minmax(0, 5fr) minmax(0, 4fr); }
}
