.timeline, .legend { --mark-size: 1.45rem; }
.timeline { display: grid; overflow-x: auto; }
.lane { display: flex; min-width: min-content; }

.lane-label {
  position: sticky;
  left: 0;
  z-index: 1;
  flex: none;
  align-content: center;
  width: 10rem;
  padding-block: 0.3rem;
  padding-inline-end: 0.4rem;
  background: var(--card);
  line-height: 1.25;
}

.lane-label a { display: block; text-decoration: none; }
.lane-label small { display: block; color: var(--muted-foreground); }

.day {
  display: flex;
  flex: 1 0 auto;
  flex-direction: column;
  align-items: center;
  justify-content: center;
  width: 1.7rem;
  min-height: 2.7rem;
}

.day > :global(.work-mark) { margin-block: -1px; }
.date { justify-content: end; color: var(--muted-foreground); font-size: 0.75rem; }
.date b { color: var(--foreground); white-space: nowrap; }
.going { background: linear-gradient(var(--border) 0 0) center / 100% 4px no-repeat; }
.weekend { background-color: var(--paper); }

@media (max-width: 48rem) {
  .lane-label { width: 6rem; }
}
