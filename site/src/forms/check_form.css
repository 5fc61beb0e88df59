.candled { margin-bottom: 0.5rem; }
legend { color: var(--primary-text); font-weight: 700; }
fieldset { gap: 0.3rem; }
.weight { grid-template-columns: 1fr 1fr; align-items: center; gap: 0.75rem; }
.weight input { min-width: 0; }
