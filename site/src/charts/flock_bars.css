.bars { display: grid; gap: 0.9rem; margin: 0; padding: 0; }

.bars li {
  display: grid;
  grid-template-columns: 10rem 4.5rem 1fr;
  align-items: center;
  gap: 0.2rem 1rem;
  margin: 0;
}

.bars b { font-size: 1.25rem; text-align: end; white-space: nowrap; }
.bar { display: flex; height: 1.9rem; overflow: hidden; border-radius: 6px; }
.legend i { flex: none; width: 0.9rem; height: 0.9rem; border-radius: 3px; }
i { background: var(--fate); print-color-adjust: exact; }

i[data-fate="infertile"] {
  background: repeating-linear-gradient(135deg, var(--fate) 0 1px, var(--straw) 1.5px 6px);
}

@media (max-width: 40rem) {
  .bars li { grid-template-columns: 1fr auto; }
  .bar { grid-column: 1 / -1; }
}
