.chart {
  position: relative;
  margin-left: var(--axis-width);
  cursor: crosshair;
  touch-action: pan-y;
  user-select: none;
}

.days {
  display: flex;
  margin: 0;
  padding: 0;
  list-style: none;
  color: var(--muted-foreground);
  font-size: 0.8rem;
}

.days li {
  container-type: inline-size;
  height: 2.9rem;
  display: flex;
  flex: 1;
  flex-direction: column;
  align-items: center;
  margin: 0;
  padding-block: 0.3rem;
  white-space: nowrap;
}

.days :global(svg) { color: var(--sun); font-size: 1rem }
.days .cloudy { background: var(--cloud) }
.days .cloudy :global(svg) { color: inherit }

@container (width < 3rem) {
  .word { display: none }
}

@container (width < 1.2rem) {
  .days span { font-size: 0.6rem }
  .days :global(svg) { font-size: 0.7rem }
}

.plot { position: relative; border-bottom: 1px solid var(--input) }
.charge { height: 12.5rem }
.power { height: 3.75rem; margin-top: 0.9rem }

.plot svg { display: block; width: 100%; height: 100%; overflow: visible }
.plot svg * { vector-effect: non-scaling-stroke }

.cloud { fill: var(--cloud) }
.study { fill: var(--lamp); opacity: 0.3; shape-rendering: crispEdges }
.midnight { stroke: var(--border) }
.level { fill: var(--good); opacity: 0.12 }
.reserve { stroke: var(--bad); stroke-width: 1.5; stroke-dasharray: 5 4 }
.line { fill: none; stroke: var(--good); stroke-width: 2.5; stroke-linejoin: round }
.line.too-low { stroke: var(--bad); stroke-width: 3 }
.made { fill: var(--sun); opacity: 0.75 }
.used { fill: var(--use); opacity: 0.85 }

.tick, .reserve-label, .lowest {
  position: absolute;
  font-size: 0.75rem;
  white-space: nowrap;
}

.tick { right: calc(100% + 0.4rem); translate: 0 50%; color: var(--muted-foreground) }
.reserve-label { left: 0.25rem; translate: 0 110%; color: var(--bad); font-weight: 600 }
.reserve-label.right { right: 0.25rem; left: auto }
.reserve-label.above { translate: none }

.lowest {
  width: 0.6rem;
  height: 0.6rem;
  border-radius: 50%;
  background: currentColor;
  color: var(--good);
  translate: -50% 50%;
}

.lowest.too-low { color: var(--bad) }

.lowest b {
  position: absolute;
  top: 0.85rem;
  left: 0;
  padding-inline: 0.3rem;
  border-radius: 0.3rem;
  background: var(--sheet);
}

.lowest.leftward b { right: 0; left: auto }
.lowest.above b { top: auto; bottom: 0.85rem }

.cursor {
  position: absolute;
  inset-block: 2.9rem 0;
  border-right: 1.5px solid var(--foreground);
  background: color-mix(in srgb, var(--foreground) 12%, transparent);
  pointer-events: none;
}

/* A pale tint is too faint here, so the sunshine is outlined, and study is a block on the floor. */
@media (forced-colors: active) {
  .days :global(svg) { color: inherit }
  .study { fill: CanvasText; opacity: 1; transform: scaleY(0.04); transform-origin: bottom }
  .made { stroke: CanvasText }
  .lowest { background: CanvasText }
}
