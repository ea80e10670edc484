.band { fill: var(--blue); fill-opacity: 0.07; stroke: var(--blue); stroke-opacity: 0.35; stroke-width: 0.5; }
.band.sliver { fill: var(--red); fill-opacity: 0.22; stroke: var(--red); stroke-opacity: 0.7; }

g, .takings { pointer-events: none; }

.outlay { fill: var(--blue); }
.outlay line { stroke: var(--blue); }
.takings { stroke: var(--ink); stroke-width: 1.25; }

.crossing { fill: var(--ink); font-weight: 600; }
.crossing line { stroke: var(--ink); stroke-width: 0.75; stroke-dasharray: 2 2; }
.crossing circle { stroke: var(--paper); }

.shortfall { fill: var(--red); font-weight: 600; text-anchor: end; }
.shortfall line { stroke: var(--red); stroke-width: 2; }

.swatch.line { height: 0; border-width: 1px 0 0; color: var(--ink); }
