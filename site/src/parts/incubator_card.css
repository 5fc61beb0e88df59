.incubator { display: grid; gap: 0.9rem 2rem; grid-template-columns: minmax(0, 1fr); }
header {
  grid-column: 1 / -1;
  display: flex;
  align-items: center;
  justify-content: space-between;
  margin: 0;
}

h3 { margin: 0; font-size: 1.35rem; }

.list { margin: 0.25rem 0 0; }
.incubator > :global(.chart) { align-self: center; }
.tray-row { display: grid; grid-template-columns: minmax(0, 1fr) auto 7.75rem; gap: 0.25rem 1rem; }
.tray-row > :global(.badge) { grid-column: -2; justify-self: end; }
.loss { text-align: end; font-variant-numeric: tabular-nums; }

@media (min-width: 58rem) {
  .incubator:has(:global(.chart)) { grid-template-columns: minmax(0, 5fr) minmax(0, 4fr); }
}

@media (max-width: 34rem) {
  .tray-row { grid-template-columns: minmax(0, 1fr) auto; }
  .tray-row > :global(.badge) { grid-column: 1; justify-self: start; }
}
