.sum { margin: 0; color: var(--muted-foreground); }
.sum span { white-space: nowrap; }
.sum b { color: var(--foreground); font-size: 1.15rem; }

.eggs {
  display: grid;
  padding: 0.7rem;
  border-radius: var(--radius);
  background: var(--straw);
  box-shadow: inset 0 1px 4px #0002;
}

.egg {
  width: 82%;
  margin: 9%;
  aspect-ratio: 0.78;
  border-radius: 50% / 60% 60% 40% 40%;
  background: radial-gradient(circle at 34% 28%, #fffa, transparent 55%) var(--fate);
  box-shadow: 0 1px 1.5px #0004;
  print-color-adjust: exact;
}

.egg[data-fate="infertile"] { border: 1.5px dashed var(--fate); background: none; box-shadow: none; }

.egg[data-fate="cracked"] {
  background-image: linear-gradient(115deg, transparent 46%, #4a2c1c 48% 53%, transparent 55%);
}

/* A duckling has two eyes and a bill. */
.egg[data-fate="hatched"] {
  background-image:
    radial-gradient(7% 5.5% at 33% 40%, #3a2a10 85%, transparent),
    radial-gradient(7% 5.5% at 67% 40%, #3a2a10 85%, transparent),
    radial-gradient(24% 9% at 50% 57%, #ea7a1b 90%, transparent);
}

.legend .egg { width: 0.85rem; margin: 0; }
