/* The bands are opaque, so that a level behind them isn't taken for another sheet. */
.band { fill: color-mix(in srgb, var(--blue) 7%, var(--paper)); stroke: var(--blue); stroke-opacity: 0.5; stroke-width: 0.5; }
.band.sliver { fill: color-mix(in srgb, var(--red) 22%, var(--paper)); stroke: var(--red); stroke-opacity: 0.9; }
.band.pointed { fill: var(--blue); }
.band.sliver.pointed { fill: var(--red); }

g, .takings { pointer-events: none; }

.outlay { fill: var(--blue); }
.outlay line { stroke: var(--blue); }
.takings { stroke: var(--ink); stroke-width: 1.25; }

.crossing { fill: var(--ink); font-weight: 600; }
.crossing line { stroke: var(--ink); stroke-width: 0.75; stroke-dasharray: 2 2; }
.crossing circle { stroke: var(--paper); }

.shortfall { fill: var(--red); font-weight: 600; text-anchor: end; }
.shortfall line { stroke: var(--red); stroke-width: 2; }

.swatch.line { height: 0; border-width: 1px 0 0; color: var(--ink); }
