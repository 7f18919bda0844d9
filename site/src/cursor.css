/* The slider's thumb lines up with the chart above it. */
.controls {
  display: grid;
  grid-template-columns: calc(var(--axis-width) - 8px) minmax(0, 1fr);
  align-items: center;
  margin-right: -8px;
}

.controls button { justify-self: start; border-radius: 50% }
.controls input { width: 100%; margin: 0 }

/* The readout is also the chart's key. Its columns are fixed, so that it keeps still as it plays. */
.readout {
  display: grid;
  grid-template-columns: repeat(auto-fit, minmax(9.25rem, 1fr));
  gap: 0.25rem 0;
  margin: 0;
  padding: 0;
  color: var(--muted-foreground);
  font-size: 0.85rem;
  font-variant-numeric: tabular-nums;
  list-style: none;
}

.readout li { margin: 0; white-space: nowrap }
.readout b, .when { color: var(--foreground); font-weight: 700 }

.readout li:not(.when)::before {
  content: "";
  display: inline-block;
  width: 0.7rem;
  height: 0.7rem;
  margin-right: 0.35rem;
  border-radius: 3px;
  background: var(--key);
}

.key-charge { --key: var(--good) }
.key-study { --key: color-mix(in srgb, var(--lamp) 45%, transparent) }
.key-made { --key: var(--sun) }
.key-used { --key: var(--use) }

/* The chart keeps its colours here, so its key does too. Each mark also has its drawing's shape. */
@media (forced-colors: active) {
  .readout li:not(.when)::before { forced-color-adjust: none; vertical-align: middle }
  .readout li.key-made::before { border: 1px solid CanvasText; border-radius: 50% 50% 0 0 }
  .readout li.key-charge::before { height: 3px; rotate: -45deg }
  .readout li.key-study::before { height: 0.4rem; border-radius: 0; background: CanvasText }
}
