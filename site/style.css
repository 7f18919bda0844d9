@import "stet/look";

@palette { color: #3a4196 }

:root {
  --radius: 10px;
  --axis-width: 3.1rem;
  --font-heading: "Iowan Old Style", "Palatino Linotype", Palatino, Georgia, serif;

  --paper: light-dark(#f7f2e8, #101018);
  --sheet: light-dark(#fffefb, #1a1b26);
  --night: #1b2050;
  --lamp: #ffcf5c;
  --sun: light-dark(#e9a213, #f2b632);
  --cloud: light-dark(#eceef3, #2a2c3d);
  --use: light-dark(#4b53b8, #9aa1f5);
  --good: light-dark(#13795b, #55d1a4);
  --bad: light-dark(#bf3a2b, #ff8f80);
}

html, body { background: var(--paper) }

.page {
  max-width: 86rem;
  margin-inline: auto;
  padding: 1rem clamp(0.75rem, 2vw, 1.75rem) 3rem;
}

.masthead {
  display: flex;
  flex-wrap: wrap;
  align-items: center;
  gap: 0.75rem;
  margin-bottom: 1rem;

  & hgroup { flex: 1 1 14rem }
  & h1 { margin: 0; font-size: 1.45rem; line-height: 1.2 }
  & p { margin: 0 }
}

.tools { gap: 0.25rem }

.logo {
  display: grid;
  place-items: center;
  width: 2.75rem;
  height: 2.75rem;
  border-radius: 0.8rem;
  background: var(--night);
  color: var(--lamp);
  font-size: 1.4rem;
}

.desk, .overview, .results {
  display: grid;
  grid-template-columns: minmax(0, 1fr);
  align-content: start;
  gap: 1rem;
}

@media screen and (width >= 62rem) {
  .desk { grid-template: "plan overview" auto "plan results" 1fr / 24rem minmax(0, 1fr) }
  .overview { grid-area: overview }
  .results { grid-area: results }
  .beside-chart, .running-answer { display: none !important }

  .planner {
    position: sticky;
    top: 1rem;
    grid-area: plan;
    align-self: start;
    max-height: calc(100dvh - 2rem);
    overflow-y: auto;
  }
}

.hero {
  display: grid;
  grid-template-columns: repeat(auto-fit, minmax(min(17rem, 100%), 1fr));
  overflow: hidden;
  border-radius: 1rem;
  background: var(--night);
  color: white;
}

.panel {
  display: grid;
  grid-template-columns: minmax(0, 1fr);
  align-content: start;
  gap: 0.75rem;
  padding: clamp(0.9rem, 2vw, 1.25rem);
  border: 1px solid var(--border);
  border-radius: 1rem;
  background: var(--sheet);

  & > header { display: flex; flex-wrap: wrap; align-items: center; gap: 0.4rem 0.75rem }
  & > header h2 { margin: 0; font-size: 1.2rem }
  & > p { margin: 0 }
  & > header + p { margin-top: -0.45rem; color: var(--muted-foreground) }
}

/* Two fields share a line, unless one of them needs more than half of it. */
.pairs {
  display: flex;
  flex-wrap: wrap;
  align-items: start;
  gap: 0.6rem 0.75rem;

  & > * { flex: 1 1 calc(50% - 0.4rem); min-width: 0; margin: 0 }
  & > small { flex-basis: 100%; color: var(--muted-foreground) }
}

.planner {
  & .segmented { display: flex; width: 100% }
  & [role=tab], & .segmented > * { flex: 1; justify-content: center }
  & .segmented > * { height: auto; padding-inline: 0.25rem; white-space: normal }
  & [role=tablist] { flex-wrap: wrap }
  & legend { margin-bottom: 0.4rem; font-weight: 700 }
}

@media (width < 23rem) {
  .planner [role=tab] svg { display: none }
}

.beside-chart { overflow: hidden; border-radius: var(--radius); color: white }

/* These can hold a quote's name, which may be one long word. */
.hero, .running-answer, .panel > :is(p, small), .panel > header h2 { overflow-wrap: anywhere }

.badges { display: inline-flex; flex-wrap: wrap; gap: 0.4rem }

/* A printout is the answer, its chart and the shopping list, to take to a supplier or a donor. */
@media print {
  :root { --paper: white; --sheet: white }
  .page { padding: 0; print-color-adjust: exact }
  .panel { break-inside: avoid }
  .planner, .tools, .comparison, .day-table, .controls, .beside-chart, .outlook button { display: none !important }
}
