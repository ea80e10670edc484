import ./plot

// A line across a chart, with its label on the left.
pub view Level(y: F64, label: Str) {
  <g class="level">
    <line x1={plot.left} x2={plot.right} y1={y} y2={y} data-label={label}/>
    <text x={plot.left - 6.0} y={y + 4.0}>{label}</text>
  </g>
}

// A mark under a chart.
pub view Tick(x: F64, label: Str) {
  <g class="tick">
    <line x1={x} x2={x} y1={plot.bottom} y2={plot.bottom + 4.0} data-label={label}/>
    <text x={x} y={plot.bottom + 18.0}>{label}</text>
  </g>
}
