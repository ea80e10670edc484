// Turns a park's boundary into its hectares. An outline is a ring of points, whose last joins its
// first.
import ./ground { Point }
import ./park { Park, hectare_side }

// Every hectare that the outline encloses or passes through is park. So sheets that cover those
// hectares cover all that's drawn inside the line.
pub fn survey(outline: [Point]) -> Park {
  require outline.all(point => point.x > 0 and point.y > 0)

  columns = (outline.map(point => point.x).max() else 0) / hectare_side + 2
  rows = (outline.map(point => point.y).max() else 0) / hectare_side + 2
  var is_park = List.filled_by(rows, row => enclosed(outline, row, columns))
  for at, from in outline {
    mark_line(edit is_park, from, outline[(at + 1) % outline.size])
  }

  Park(columns, is_park)
}

// The hectares that are inside the outline somewhere along the middle of a row.
fn enclosed(outline: [Point], row: Int, columns: Size) -> List<Bool> {
  var is_inside = List.filled(columns, false)
  for pair in crossings(outline, row * hectare_side + hectare_side / 2).chunks(2) {
    is_inside[pair[0] / hectare_side..pair[1] / hectare_side + 1].fill(true)
  }

  is_inside
}

// Where the outline crosses a line that runs from west to east.
fn crossings(outline: [Point], y: Int) -> List<Int> {
  var found = List<Int>()
  for at, from in outline {
    to = outline[(at + 1) % outline.size]
    if (from.y <= y) != (to.y <= y) {
      found.push(from.x + (to.x - from.x) * (y - from.y) / (to.y - from.y))
    }
  }

  found.sorted()
}

// Walks the line in short steps, and marks every hectare that's within a step of each.
fn mark_line(edit is_park: List<List<Bool>>, from: Point, to: Point) {
  stride = 10
  steps = max((to.x - from.x).abs(), (to.y - from.y).abs()) / stride + 1
  for step in 0..=steps {
    (x, y) = (from.x + (to.x - from.x) * step / steps, from.y + (to.y - from.y) * step / steps)
    for row in (y - stride) / hectare_side..=(y + stride) / hectare_side {
      is_park[row][(x - stride) / hectare_side..(x + stride) / hectare_side + 1].fill(true)
    }
  }
}
