.columns { --column-width: 22rem; --gap: 1.25rem; align-items: stretch; }
.latest { margin: 0; color: var(--muted-foreground); }
.latest b { color: var(--foreground); font-size: 1.15rem; }
