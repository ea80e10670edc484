svg { display: block; width: 100%; height: 12.4rem; margin: 0.5rem 0 1rem; overflow: visible; }
rect { stroke-width: 0.75; vector-effect: non-scaling-stroke; }
text { fill: var(--ink); text-anchor: middle; dominant-baseline: central; }

.blank { fill: light-dark(white, black); stroke: var(--soft); }
.mapped { fill: var(--park); stroke: var(--blue); }
