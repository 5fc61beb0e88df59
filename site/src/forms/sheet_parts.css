/* Each row is contained, so that typing in one doesn't have the browser redraw sixty. */
.sheet-row {
  contain: content;
  overflow-clip-margin: 0.3rem;
  display: grid;
  grid-template-columns: minmax(0, 1fr);
  gap: 0.4rem;
  padding-top: 0.75rem;
  border-top: 1px solid var(--border);
}

.sheet-row :global(.fields) { gap: 0.4rem; }
.sheet-row :global(.fields label > span) { font-size: 0.8rem; }
.objection { margin: 0; font-weight: 600; }
.sheet-fields > :global(*) { margin-block: 0 0.75rem; }
.at-risk { flex-basis: 100%; }
b { color: var(--primary-text); }

/* A field that gets the focus, and the loss below it, are scrolled clear of the footer. */
:global(dialog):has(.sheet-fields) { scroll-padding-block: 5rem 11rem; }
:global(dialog):has(.objection) { scroll-padding-bottom: calc(25dvh + 8rem); }
