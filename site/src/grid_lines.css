text { fill: var(--soft); }

.level line { stroke: var(--rule); stroke-width: 0.75; }
.level text { text-anchor: end; }

.tick line { stroke: var(--soft); stroke-width: 0.75; }
.tick text { text-anchor: middle; }
