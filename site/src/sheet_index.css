figcaption { display: grid; grid-template-columns: 1fr auto; gap: 0 1rem; }
label { grid-area: 1 / 2 / 3; align-self: center; font-size: 0.8125rem; }

svg { cursor: grab; touch-action: none; scroll-margin-top: 3rem; }
svg.held { cursor: grabbing; }

.frame { vector-effect: non-scaling-stroke; }

@media (prefers-reduced-motion: no-preference) {
  .ground { transition: transform 250ms ease-out; }
}

.frame { fill: var(--blue); fill-opacity: 0.055; stroke: var(--blue); stroke-width: 0.75; }
.sliver .frame { fill: var(--red); fill-opacity: 0.04; stroke: var(--red); stroke-width: 1; }
.placed .frame { stroke-width: 1.5; stroke-dasharray: 7 4; }
.pointed .frame { fill-opacity: 0.13; stroke-width: 1.75; }
.selected .frame { fill-opacity: 0.13; stroke-width: 3; }
svg:not(.held) .selected .frame { cursor: move; }
.hatch { fill: var(--red); opacity: 0.4; }
.scrap { fill: var(--red); opacity: 0.7; }

.leader { stroke: var(--ink); stroke-width: 0.75; vector-effect: non-scaling-stroke; pointer-events: none; }
.reach { fill: transparent; }
.sheet-label { text-anchor: middle; pointer-events: none; }
.badge { fill: var(--paper); stroke: var(--blue); stroke-width: 0.75; pointer-events: all; }
svg:not(.held) .badge { cursor: pointer; }
.sheet-label text { fill: var(--blue); font-size: 13px; font-weight: 600; }
.sliver .badge { fill: var(--red); stroke: var(--paper); }
.selected .badge { stroke: var(--ink); stroke-width: 2.5; }
.sheet-label.sliver .sheet-number { fill: var(--paper); }
.sheet-label.sliver .adds { fill: var(--red); }

/* The index's focus outline is drawn outside it, and needs room above the legend. */
.legend { margin-top: 0.5rem; }

.swatch.placed { border: 1.5px dashed; }

.legend .scale-bar {
  justify-content: center;
  margin-inline-start: auto;
  border-bottom: 1px solid var(--ink);
  white-space: nowrap;
}

@media (width >= 40rem) {
  :is(.adds, .leader, .reach):not(.wide-screen) { display: none; }
}

/* lettering.stet has this scale too, to find which captions have room. */
@media (width < 40rem) {
  .lettering { scale: 1.6; translate: var(--phone-shift); }
  :is(.adds, .leader):not(.phone-screen) { display: none; }
}
