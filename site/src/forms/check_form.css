.candled { margin-bottom: 0.5rem; }
legend { color: var(--primary-text); font-weight: 700; }
fieldset { gap: 0.3rem; }
.weight { display: flex; align-items: center; justify-content: space-between; }
.weight input { flex: none; width: 45%; }
