.link { font-size: inherit; }

.stairs { fill: none; stroke: var(--ink); stroke-width: 1; }
.best { fill: none; stroke: var(--green); stroke-width: 1; stroke-dasharray: 2 2; }

.step { cursor: pointer; }
.step rect { fill: var(--blue); fill-opacity: 0; }
.step line { stroke: transparent; stroke-width: 2.5; }
.step:hover .target { fill-opacity: 0.07; }
.step:hover line, .step[aria-selected="true"] line { stroke: var(--blue); }
.step[aria-selected="true"] .riser { fill-opacity: 0.16; }

.marker, .key { pointer-events: none; }
.marker { fill: var(--blue); font-weight: 600; }
.marker circle { stroke: var(--paper); }
.key text { fill: var(--soft); text-anchor: end; }
