.agenda-day {
  --job-width: 12rem;
  display: grid;
  grid-template-columns: 7rem minmax(0, 1fr);
  align-items: center;
  gap: 0.5rem 1rem;
  padding-block: 0.7rem;
  break-inside: avoid;
}

.agenda-day + .agenda-day { border-top: 1px solid var(--border); }
h2 { margin: 0; font-size: 1.2rem; }
h2 small { display: block; color: var(--muted-foreground); font: 0.85rem var(--font-sans); }

@media (max-width: 34rem) {
  .agenda-day { grid-template-columns: minmax(0, 1fr); }
}

@media print {
  .screen-only { display: none; }
  .agenda-day { --job-width: 9rem; padding-block: 0.3rem; }
}
