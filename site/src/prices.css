.bars {
  --track-height: 5rem;
  position: relative;
  display: flex;
  gap: clamp(0.15rem, 0.8vw, 0.6rem);
}

.bars::after {
  content: "";
  position: absolute;
  inset: calc(var(--track-height) * (1 - var(--budget))) 0 auto;
  border-top: 2px dashed var(--foreground);
  pointer-events: none;
}

.bar {
  display: grid;
  flex: 1;
  gap: 0;
  min-width: 0;
  padding: 0 0 0.25rem;
  border-radius: 0.45rem;
  justify-content: stretch;
  text-align: center;
}

.bar[aria-pressed=true] { background: var(--cloud); outline: 2px solid var(--foreground) }
.bar small { color: var(--muted-foreground); font-size: clamp(0.66rem, 2vw, 0.8rem) }

.track { display: flex; align-items: end; height: var(--track-height); margin-bottom: 0.25rem }

.fill {
  flex: 1;
  border-radius: 0.45rem 0.45rem 0 0;
  background: color-mix(in srgb, var(--muted-foreground) 28%, var(--sheet));
}

.affordable .fill { background: var(--lamp) }

/* A bar within the budget is solid. The rest are hollow, so that the line shows through them. */
@media (forced-colors: active) {
  .bar { border: 0 }
  .bar[aria-pressed=true] { background: Canvas; color: CanvasText; outline-color: CanvasText }
  .bar small { color: inherit }
  .fill { border: 2px solid CanvasText; background: Canvas }
  .affordable .fill { border-color: Highlight; background: Highlight }
}
