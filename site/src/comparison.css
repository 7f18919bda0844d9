.scroller { overflow-x: auto; isolation: isolate }

table { display: table; width: 100%; margin: 0; border-collapse: collapse }
tr, tr:hover { border: 0; background: none }

th, td { height: auto; padding: 2px; border: 0; background: var(--sheet) }
th { color: var(--muted-foreground); font-size: 0.8rem; font-weight: 600; text-align: center }
tr > :first-child { position: sticky; left: 0; z-index: 2; width: 2rem; min-width: 1.4rem; vertical-align: middle }
.axis { padding-block: 0; text-align: start }
.axis span { position: sticky; left: 2.25rem }

.square {
  position: relative;
  display: flex;
  flex-direction: column;
  align-items: center;
  gap: 0.1rem;
  min-width: 2.9rem;
  padding: 0.4rem 0;
  border-radius: 0.45rem;
  background: color-mix(in srgb, currentColor 13%, var(--sheet));
  font-size: 0.8rem;
  font-variant-numeric: tabular-nums;
}

/* The radio button covers its square, unseen, and brings the arrow keys with it. */
.square input {
  position: absolute;
  inset: 0;
  z-index: 1;
  width: 100%;
  height: 100%;
  margin: 0;
  opacity: 0;
  cursor: pointer;
}

.sufficient { color: var(--good) }
.dips_below_reserve { color: var(--bad) }
.slow_refill { color: light-dark(#875800, #f2c05e) }
.square.best { background: var(--good); color: var(--sheet); font-weight: 700 }
.best :global(svg) { fill: currentColor }

.over-budget:not(.best) { background: none; box-shadow: inset 0 0 0 1px var(--border) }

.not-in-stock { display: flex; color: var(--foreground) }
.square .not-in-stock { position: absolute; top: 2px; inset-inline-end: 2px; font-size: 0.85em }

label.square:hover { box-shadow: inset 0 0 0 1px currentColor }
.square:has(:checked) { outline: 2px solid var(--foreground) }
.square:has(:focus-visible) { outline: 3px solid var(--use) }

.marks {
  display: flex;
  flex-wrap: wrap;
  justify-content: center;
  gap: 0.3rem 1.1rem;
  margin: 0;
  padding: 0;
  color: var(--muted-foreground);
  font-size: 0.8rem;
}

.marks li { display: flex; align-items: center; gap: 0.35rem; margin: 0 }
.marks .square { min-width: 1.3rem; min-height: 1.3rem; padding: 0.2rem; border-radius: 0.3rem }

.chosen {
  display: flex;
  flex-wrap: wrap;
  align-items: center;
  justify-content: space-between;
  gap: 0.3rem 0.75rem;
  padding-top: 0.75rem;
  border-top: 1px solid var(--border);
}

@media (width < 36rem) {
  th, td { padding: 2px 1px; font-size: 0.7rem }
  tr > :first-child { width: 1.4rem }
  .square { min-width: 2.1rem; font-size: 0.66rem }
  .square .not-in-stock { top: 1px; inset-inline-end: 1px; font-size: 0.75em }
}

/* Backgrounds and shadows are dropped here, and a solid line already marks the chosen square. */
@media (forced-colors: active) {
  .square { padding-inline: 2px; border: 2px solid Canvas }
  .over-budget { border: 2px dashed CanvasText }
}
