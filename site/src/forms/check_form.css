.candled { margin-bottom: 0.5rem; }
legend { color: var(--primary-text); font-weight: 700; }
