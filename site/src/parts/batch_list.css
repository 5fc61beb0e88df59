.list { margin: 0; }
.batch { display: block; }
details { margin: 0; padding: 0; border: 0; }
details .list { margin-inline-start: 1rem; }
summary { gap: 0.75rem; padding: 0; font-weight: inherit; }
.rounds { margin-block: 0.6rem 0.2rem; }
small { display: block; color: var(--muted-foreground); }

.tray-row, .batch-line {
  display: grid;
  grid-template-columns: minmax(0, 1fr) auto 7.75rem;
  align-items: center;
  gap: 0.25rem 1rem;
}

.batch-line { flex: 1; grid-template-columns: minmax(0, 1fr) auto 8.5rem; }
.standings { display: flex; flex-wrap: wrap; justify-content: end; gap: 0.25rem; }
.tray-row > :global(.badge), .standings { grid-column: -2; justify-self: end; }
.tray-row > :global(.drying) { grid-column: 1 / -1; }
.loss { text-align: end; font-variant-numeric: tabular-nums; }

@media (max-width: 34rem) {
  .tray-row, .batch-line { grid-template-columns: minmax(0, 1fr) auto; }
  .tray-row > :global(.badge) { grid-column: 1; justify-self: start; }
  .loss + .standings { grid-column: 1 / -1; justify-self: start; justify-content: start; }
}
