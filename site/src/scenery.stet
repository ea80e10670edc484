// The park's contours and lakes. They're only for show.
import math
import extra/perlin
import ./carrow
import ./ground { Point }

// The ground's height is sampled this many metres apart.
const spacing = 450
const columns = 124
const rows = 92

// The contours' path is in units of this many metres, which keeps its text short.
pub const contour_unit = 30

pub const lakes: List<List<Point>> = [
  lake(carrow.rivers[0][7..21]),
  lake(carrow.rivers[1][3..13]),
  lake(carrow.rivers[2][10..30]),
]

// Widens a stretch of river, most in its middle.
fn lake(stretch: [Point]) -> List<Point> {
  var north = List<Point>(), south = List<Point>()
  for at, point in stretch {
    swell =
      (520.0 * (math.pi * F64(at) / F64(stretch.size - 1)).sin().abs().sqrt()).to_int_clamped()
    north.push(Point { ..point, y: point.y - swell })
    south.push(Point { x: point.x + swell, y: point.y + swell })
  }

  north + south.reversed()
}

// The land rises toward each summit, and is cut down along each river.
fn height(at: Point) -> F64 {
  summits = carrow.places.filter(place => place.kind == :summit)
  fells = summits.sum(summit => 700.0 * (-distance(at, summit.at) / 4500.0).exp())
  roughness =
    perlin.Noise { grid_spacing: 7000.0, seed: 3, octaves: 3 }.sample(F64(at.x), F64(at.y))
  var to_river = 9000.0
  for river in carrow.rivers {
    for point in river { to_river = min(to_river, distance(at, point)) }
  }

  (150.0 + fells + 90.0 * roughness) * (to_river / 3000.0).tanh()
}

fn distance(a: Point, b: Point) -> F64 {
  F64((a.x - b.x) * (a.x - b.x) + (a.y - b.y) * (a.y - b.y)).sqrt()
}

data Sample { at: Point, height: F64 }

pub fn contour_path() -> Text {
  samples = List.filled_by(rows, row => List.filled_by(columns, column => {
    at = Point { x: column * spacing, y: row * spacing }
    Sample { at, height: height(at) }
  }))

  var path = ""
  for row in 1..rows {
    (above, below) = (samples[row - 1][..], samples[row][..])
    for column in 1..columns {
      square = [above[column - 1], above[column], below[column], below[column - 1]]
      for level in 150..=950 by 80 { path += contour_across(square, F64(level)) }
    }
  }

  path
}

// Joins the points where a square's sides pass through a level, as in "marching squares".
fn contour_across(square: [Sample], level: F64) -> Text {
  var path = "", is_start = true
  for side, from in square {
    to = square[(side + 1) % square.size]
    if (from.height < level) == (to.height < level) { continue }
    along = (level - from.height) / (to.height - from.height)
    (x, y) = (between(from.at.x, to.at.x, along), between(from.at.y, to.at.y, along))
    path += "{if is_start { "M" } else { "L" }}{x} {y}"
    is_start = not is_start
  }

  path
}

fn between(from: Int, to: Int, along: F64) -> Int {
  (from + (F64(to - from) * along).round().to_int_clamped()) / contour_unit
}

test "a contour crosses a slope where the ground is at its level" {
  corners = [(0, 0, 0.0), (300, 0, 100.0), (300, 300, 100.0), (0, 300, 0.0)]
  square = corners.map(((x, y, height)) => Sample { at: Point { x, y }, height })
  expect contour_across(square, 20.0) == "M2 0L2 10"
  expect contour_across(square, 120.0) == ""
}
