.milestones {
  display: grid;
  grid-template-columns: repeat(auto-fit, minmax(11.5rem, 1fr));
  gap: 0.9rem;
  padding: 0;
}

.milestones li { display: flex; align-items: center; gap: 0.6rem; margin: 0; }
.milestones small { display: block; color: var(--muted-foreground); }

.work-mark {
  display: inline-grid;
  flex: none;
  place-items: center;
  width: var(--mark-size, 2.1rem);
  height: var(--mark-size, 2.1rem);
  border-radius: 50%;
  color: #2a2317;
  print-color-adjust: exact;
}

.work-mark :global(svg) { width: 55%; height: 55%; }
.work-mark[data-work="weigh"] { background: #b5e0d5; }
.work-mark[data-work="candle"] { background: #fbcfa4; }
.work-mark[data-work="transfer"] { background: #d3ccf5; }
.work-mark[data-work="hatch"] { background: #f9da69; }
.work-mark.done { background: var(--accent); color: var(--muted-foreground); }
