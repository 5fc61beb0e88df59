.incubator { display: grid; gap: 0.9rem 2rem; grid-template-columns: minmax(0, 1fr); }
header {
  grid-column: 1 / -1;
  display: flex;
  align-items: center;
  justify-content: space-between;
  margin: 0;
}

h3 { margin: 0; font-size: 1.35rem; }

.incubator > :global(*) { margin-block: 0; }

/* The chart is beside the advice, however long the list below that grows. */
@media (min-width: 58rem) {
  .incubator:has(:global(.chart)) {
    grid-template-columns: minmax(0, 5fr) minmax(0, 4fr);
    grid-template-rows: auto auto 1fr;
    align-items: start;
  }

  .incubator > :global(.chart) { grid-area: 2 / 2 / span 2; }
}
