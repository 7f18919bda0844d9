.loads { display: grid; gap: 0.5rem; margin: 0; padding: 0; list-style: none }
.loads:empty { display: none }
.loads li { margin: 0; border: 1px solid var(--border); border-radius: var(--radius) }

.summary {
  display: grid;
  grid-template-columns: auto minmax(0, 1fr);
  align-items: start;
  padding-left: 0.75rem;
}

.summary > input { margin-top: 0.8rem }

.summary > button {
  display: grid;
  grid-template-columns: minmax(0, 1fr) auto;
  gap: 0.15rem 0.5rem;
  padding: 0.65rem 0.75rem 0.75rem;
  text-align: start;
}

.summary b { overflow-wrap: anywhere }
.summary small { color: var(--muted-foreground) }
.summary :global(svg) { justify-self: end; color: var(--muted-foreground) }
.left-out b, .left-out .energy { text-decoration: line-through }

/* The day's 24 hours, from midnight. */
.strip { display: flex; grid-column: 1 / -1; gap: 2px; margin-top: 0.25rem }
.strip i { flex: 1; height: 0.4rem; border-radius: 2px; background: var(--cloud) }
.strip .on { background: var(--use) }
.strip.for-study .on { background: var(--sun) }
.left-out .strip { opacity: 0.35 }

.editor { padding: 0.75rem; border-top: 1px solid var(--border) }
.editor > button { flex: none; margin-inline-start: auto; color: var(--bad) }
.editor > .whole-row { flex-basis: 100% }

@media (forced-colors: active) {
  .strip i { border: 1px solid CanvasText }
  .strip .on, .strip.for-study .on { background: CanvasText }
}
