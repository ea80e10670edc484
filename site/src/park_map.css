g, polygon { pointer-events: none; }

.park { fill: var(--park); stroke: var(--park-edge); stroke-width: 1.25; stroke-linejoin: bevel; vector-effect: non-scaling-stroke; }
.contours { fill: none; stroke: var(--contour); stroke-width: 1.7; stroke-opacity: 0.8; }
.river { fill: none; stroke: var(--water); stroke-width: 100; }
.lake { fill: var(--water); }

.place { fill: var(--ink); font: 11.5px var(--font-serif); text-anchor: middle; }
.place text { paint-order: stroke; stroke: var(--park); stroke-width: 2.5px; stroke-linejoin: round; stroke-opacity: 0.8; }
.summit { font-style: italic; }

@media (width < 40rem) {
  .place text { display: none; }
}
