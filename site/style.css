@import "stet/look";

@palette { color: #17695f; gray: warm }

:root {
  --radius: 10px;
  --font-size: 15px;
  --font-heading: "Iowan Old Style", Charter, Georgia, "Liberation Serif", serif;
  --paper: light-dark(#f8f5ee, #171614);
  --straw: light-dark(#f1e8d6, #2b2721);
  --dry: light-dark(#a84a08, #f5a765);
  --wet: light-dark(#1c62b0, #86bcf5);
  --good: light-dark(#1a7057, #74d0b0);
}

body, .shell, main { background: var(--paper); }
main { overflow-wrap: anywhere; }
h1 { font-size: 2.1rem; }
h2 { font-size: 1.45rem; }
h1, h2, h3 { font-family: var(--font-heading); letter-spacing: -0.01em; }
.brand { font-family: var(--font-heading); font-size: 1.2rem; }
.brand img { width: 1.7rem; height: 1.7rem; }

/* Cards already divide the page, so its sections need no lines. */
main.flow > section:not(.card) { border: 0; padding-top: 0; }

.stack > :is(p, dl), form > p { margin-block: 0; }

/* A standing has the same color in every badge and chart. */
[data-standing="dry"] { --standing: var(--dry); }
[data-standing="wet"] { --standing: var(--wet); }
[data-standing="on_target"] { --standing: var(--good); }

b[data-standing] { color: var(--standing); }

.badge[data-standing] {
  color: var(--standing);
  background: color-mix(in oklab, var(--standing) 12%, var(--card));
}

.chart { display: block; width: 100%; max-width: 36rem; margin-inline: auto; overflow: visible; }
.chart text { font-size: 12px; fill: var(--standing, var(--muted-foreground)); }
.chart .name { font-weight: 700; stroke: var(--card); stroke-width: 2.5; paint-order: stroke; }
.chart .grid-line { stroke: var(--border); }
.chart .band { fill: var(--good); opacity: 0.12; }
.chart .target { fill: none; stroke: var(--good); stroke-dasharray: 4 4; }
.chart .dot { fill: var(--standing); stroke: var(--card); stroke-width: 1.5; }
.chart .faded { opacity: 0.2; }

.chart .trace {
  fill: none;
  stroke: var(--standing, var(--muted-foreground));
  stroke-width: 2;
  stroke-linejoin: round;
}

/* A chart shrinks on a phone, so its text has to start out larger. */
@media (max-width: 30rem) {
  .chart text { font-size: 15px; }
}

/* These are the things that can become of an egg. */
[data-fate="remaining"] { --fate: #a3d6c9; }
[data-fate="hatched"] { --fate: #f7cd46; }
[data-fate="unhatched"] { --fate: #a79c8c; }
[data-fate="dead"] { --fate: #625649; }
[data-fate="cracked"] { --fate: #e0a083; }
[data-fate="infertile"] { --fate: #b3a586; }

.legend { display: flex; flex-wrap: wrap; gap: 0.3rem 1.1rem; margin: 0; padding: 0; }
.legend li { display: flex; align-items: center; gap: 0.4rem; margin: 0; font-size: 0.875rem; }

dialog:has(.fields) { width: 32rem; }

/* A row of fields shares its width equally. */
.fields {
  display: grid;
  grid-auto-flow: column;
  grid-auto-columns: minmax(0, 1fr);
  align-items: end;
  gap: 0.75rem;
}

.fields :is(input:not([type="checkbox"]), select) { width: 100%; min-width: 0; }

/* This is what a form's entries would come to. */
.preview { padding: 0.7rem 0.9rem; border-radius: var(--radius); background: var(--paper); }
.preview .row { justify-content: space-between; }

/*
 * Undo must never come up under a finger that has just saved. So it's over the top bar, since a
 * dialog's buttons are at its foot and a screen's scroll under the bar. It stays there however
 * long its notice is, and whatever other toasts are showing.
 */
.toasts {
  --toasts-inset: 0.25rem auto auto 1rem;
  display: flex;
  flex-direction: column;
  gap: 0.5rem;
  padding: 0;
}

.toast { align-items: start; margin: 0; overflow-wrap: anywhere; }
.toast[data-kind="success"] { order: -1; }

/* On a wide screen the links are in that bar too. */
@media (min-width: 48rem) {
  .toasts { max-width: calc(100vw - 33.5rem); }
}
