.advice {
  --tone: var(--muted-foreground);
  display: grid;
  grid-template-columns: auto minmax(0, 1fr);
  gap: 0.75rem;
  padding: 0.9rem 1rem;
  border-radius: var(--radius);
  background: color-mix(in oklab, var(--tone) 10%, var(--card));
}

.advice[data-verdict="hold"] { --tone: var(--good); }
.advice[data-verdict="more_humidity"] { --tone: var(--dry); }
.advice[data-verdict="less_humidity"] { --tone: var(--wet); }
.advice[data-verdict="conflict"] { --tone: var(--destructive); }

.advice > :global(svg) { width: 1.35rem; height: 1.35rem; color: var(--tone); }
h4 { margin: 0 0 0.2rem; color: var(--tone); font: 700 1rem/1.35 var(--font-sans); }
p { margin: 0; }
.next-step { margin-top: 0.55rem; }

button {
  max-width: 100%;
  height: auto;
  border: 1px solid color-mix(in oklab, var(--tone) 45%, var(--card));
  background: var(--card);
  white-space: normal;
}

button:hover { border-color: var(--tone); }
