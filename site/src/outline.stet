// Turns a park's boundary into its hectares. An outline is a ring of points, whose last joins its
// first.
import ./ground { Point }
import ./park { Park, hectare_side }

// The hectares inside an outline. It may not cut through any, so the park that's drawn from the
// outline is the very ground that the sheets are chosen to cover.
pub fn survey(outline: [Point]) -> Park {
  require outline.all(point => point.x >= 0 and point.y >= 0) and is_along_hectares(outline)

  columns = (outline.map(point => point.x).max() else 0) / hectare_side
  rows = (outline.map(point => point.y).max() else 0) / hectare_side
  Park(columns, List.filled_by(rows, row => enclosed(outline, row, columns)))
}

fn is_along_hectares(outline: [Point]) -> Bool {
  for at, from in outline {
    to = outline[(at + 1) % outline.size]
    if from != nearest_corner(from) or (from.x != to.x and from.y != to.y) { return false }
  }

  true
}

fn enclosed(outline: [Point], row: Int, columns: Size) -> List<Bool> {
  var is_inside = List.filled(columns, false)
  for pair in crossings(outline, row * hectare_side + hectare_side / 2).chunks(2) {
    is_inside[pair[0] / hectare_side..pair[1] / hectare_side].fill(true)
  }

  is_inside
}

// Where the outline crosses a line that runs from west to east.
fn crossings(outline: [Point], y: Int) -> List<Int> {
  var found = List<Int>()
  for at, from in outline {
    to = outline[(at + 1) % outline.size]
    if (from.y <= y) != (to.y <= y) { found.push(from.x) }
  }

  found.sorted()
}

// Redraws an outline along the sides of the nearest hectares.
pub fn along_hectares(sketch: [Point]) -> List<Point> {
  var outline = List<Point>()
  for at, from in sketch {
    for corner in walk(nearest_corner(from), nearest_corner(sketch[(at + 1) % sketch.size])) {
      // Going out and straight back would draw a whisker with no park in it.
      is_turning_back = outline.size >= 2 and outline[outline.size - 2] == corner
      if is_turning_back { _ = outline.pop() } else { outline.push(corner) }
    }
  }

  outline
}

fn nearest_corner(point: Point) -> Point {
  Point {
    x: (point.x + hectare_side / 2) / hectare_side * hectare_side,
    y: (point.y + hectare_side / 2) / hectare_side * hectare_side,
  }
}

// The corners on the straightest way from one to another, a side at a time, without the last.
fn walk(from: Point, to: Point) -> List<Point> {
  (east, south) = ((to.x - from.x) / hectare_side, (to.y - from.y) / hectare_side)
  sides = east.abs() + south.abs()
  List.filled_by(sides, walked => {
    across = (east.abs() * walked + sides / 2) / sides
    Point {
      x: from.x + east.sign() * across * hectare_side,
      y: from.y + south.sign() * (walked - across) * hectare_side,
    }
  })
}
