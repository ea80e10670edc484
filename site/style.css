@import "stet/look";

@palette { color: #27587d; gray: warm }

/* The colours are a printed map's: blue for sheet lines, and red only for slivers and losses. */
:root {
  --paper: light-dark(#fbf9f4, #171a1b);
  --ink: light-dark(#1f2528, #e9e6de);
  --soft: light-dark(#62676a, #a3a7a5);
  --rule: light-dark(#dfdbd0, #33383a);
  --blue: light-dark(#27587d, #8dbde0);
  --red: light-dark(#c23b1e, #ff8a6b);
  --green: light-dark(#3b6e3f, #93c58e);
  --park: light-dark(#e6edd3, #232f24);
  --park-edge: light-dark(#5f8a52, #76a06b);
  --contour: light-dark(#b08d57, #7d7350);
  --water: light-dark(#6fb0cf, #4b87a5);
  --background: var(--paper);
  --radius: 3px;
  --font-serif: "Iowan Old Style", Charter, Georgia, "Liberation Serif", serif;
}

html { scroll-padding-top: 8rem; }

main {
  max-width: 88rem;
  margin: 0 auto;
  padding: 0.75rem clamp(1rem, 3vw, 2.5rem) 3rem;
  color: var(--ink);
  font-variant-numeric: tabular-nums;
}

h1 { font-size: 0.75rem; font-weight: 600; letter-spacing: 0.14em; text-transform: uppercase; }
h2 { margin: 0; font: 600 1.125rem/1.4 var(--font-serif); letter-spacing: 0; }

.masthead { display: flex; align-items: center; }
.masthead h1 { margin: 0 auto 0 0; }
.masthead button { flex: none; }

.headline { margin: 0.125rem 0 0.75rem; font: clamp(1.125rem, 1.9vw, 1.6875rem) / 1.3 var(--font-serif); }
.headline b { font-weight: 600; white-space: nowrap; }
.loss { color: var(--red); }

.control { display: grid; gap: 0.125rem; min-width: 0; }
.control .heading { display: flex; gap: 0.4rem; color: var(--soft); font-size: 0.8125rem; white-space: nowrap; }
.control .heading b { color: var(--ink); font-weight: 600; }

.charts {
  display: grid;
  grid-template-columns: minmax(0, 1.42fr) minmax(0, 1fr);
  gap: 1rem 2.5rem;
  margin-top: 1rem;
}

.chart { margin: 0; }
.chart.index { grid-row: span 2; }
.chart figcaption { color: var(--ink); }
.chart figcaption p { margin: 0; color: var(--soft); font-size: 0.8125rem; }
.chart > svg { display: block; width: 100%; user-select: none; font-size: 12px; }
.chart > svg:focus:not(:focus-visible) { outline: none; }

/* Keeps lettering clear of the lines behind it. */
.halo { paint-order: stroke; stroke: var(--paper); stroke-width: 3.5px; stroke-linejoin: round; }

.legend { display: flex; flex-wrap: wrap; gap: 0.125rem 1rem; margin: 0; padding: 0; }
.legend li { display: flex; align-items: center; gap: 0.4rem; margin: 0; color: var(--soft); font-size: 0.75rem; }

/* Forced colours leave the charts as they are, so their keys keep their colours too. */
.swatch {
  forced-color-adjust: none;
  width: 1rem;
  height: 0.7rem;
  border: 1px solid;
  color: var(--blue);
  background: color-mix(in srgb, currentColor 8%, transparent);
}

.swatch.sliver {
  color: var(--red);
  background: repeating-linear-gradient(135deg, currentColor 0 0.75px, transparent 0.75px 4px);
}

.workings {
  display: grid;
  grid-template-columns: minmax(0, 1.75fr) minmax(0, 1fr) minmax(0, 1.25fr);
  gap: 2rem 2.5rem;
  margin-top: 1.5rem;
  padding-top: 1rem;
  border-top: 1px solid var(--ink);
}

.workings p { margin: 0; color: var(--soft); font-size: 0.8125rem; }
.workings .control { margin-bottom: 0.5rem; }

/* The headline keeps room for its longest wording, or the map would jump under a dragging finger. */
@media (width < 62rem) {
  .headline { min-height: 2lh; font-size: 1.25rem; }
  .charts, .workings { grid-template-columns: repeat(2, minmax(0, 1fr)); gap: 1.5rem; }
  .chart.index, #sheet-list { grid-area: auto / span 2; }
  .chart:not(.index) figcaption p { min-height: 2lh; }
  .chart > svg { font-size: 14px; }
}

@media (width < 40rem) {
  h1 { font-size: 0.6875rem; letter-spacing: 0.03em; }
  .headline { min-height: 3lh; font-size: 1.0625rem; }
  .charts > *, .workings > * { grid-column: span 2; }
}
