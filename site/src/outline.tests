import ./ground { Rect }

fn ring(corners: [(Int, Int)]) -> List<Point> { corners.map(((x, y)) => Point { x, y }) }

test "a square takes the hectares inside it, and none that it only borders" {
  park = survey(ring([(100, 100), (500, 100), (500, 500), (100, 500)]))
  expect park.area_in(park.bounds()) == 160_000
  expect park.area_in(Rect { left: 100, top: 100, right: 500, bottom: 500 }) == 160_000
}

test "a bay is left out" {
  park = survey(ring([
    (0, 0), (300, 0), (300, 500), (600, 500), (600, 0), (900, 0), (900, 900), (0, 900),
  ]))
  expect not park.touches(Rect { left: 300, top: 0, right: 600, bottom: 500 })
  expect park.area_in(park.bounds()) == (81 - 15) * 10_000
}

test "a slope is redrawn as steps, with no whisker at its tip" {
  expect along_hectares(ring([(10, 0), (190, 40), (0, 220)]))
    == ring([(0, 0), (100, 0), (100, 100), (0, 100)])
}

pub fn is_park(park: Park, x: Int, y: Int) -> Bool {
  park.touches(Rect { left: x, top: y, right: x + 1, bottom: y + 1 })
}

// Counts how often an outline winds round a point, which isn't how the survey does it.
pub fn winding(outline: [Point], x: Int, y: Int) -> Int {
  var turns = 0
  for at, from in outline {
    to = outline[(at + 1) % outline.size]
    side = (to.x - from.x) * (y - from.y) - (x - from.x) * (to.y - from.y)
    if from.y <= y < to.y and side > 0 { turns += 1 }
    if to.y <= y < from.y and side < 0 { turns -= 1 }
  }

  turns
}

// Whether any of a rectangle is inside an outline, going by the line and not by hectares.
pub fn encloses_some(outline: [Point], rect: Rect) -> Bool {
  for at, from in outline {
    if passes_through(from, outline[(at + 1) % outline.size], rect) { return true }
  }

  winding(outline, rect.centre().x, rect.centre().y) != 0
}

// Whether none of the ground inside an outline is left off the frames.
pub fn is_all_on(outline: [Point], frames: [Rect]) -> Bool {
  everywhere = Rect { left: -100_000, top: -100_000, right: 100_000, bottom: 100_000 }
  not everywhere.without(frames).any(piece => encloses_some(outline, piece))
}

// The area inside a clockwise outline that's along hectares, once it's squashed into a rectangle.
fn area_enclosed(outline: [Point], rect: Rect) -> Int {
  var area = 0
  for at, from in outline {
    to = outline[(at + 1) % outline.size]
    south = to.y.clamp(rect.top, rect.bottom) - from.y.clamp(rect.top, rect.bottom)
    area += from.x.clamp(rect.left, rect.right) * south
  }

  area
}

// The area inside an outline that each frame alone shows. It cuts the ground along every frame's
// edges, and calls none of the code that a series is measured by.
pub fn areas_added(outline: [Point], frames: [Rect]) -> List<Int> {
  xs = frames.flat_map(frame => [frame.left, frame.right]).sorted()
  ys = frames.flat_map(frame => [frame.top, frame.bottom]).sorted()
  var areas = List.filled(frames.size, 0)
  for row in 1..ys.size {
    for column in 1..xs.size {
      cell = Rect { left: xs[column - 1], top: ys[row - 1], right: xs[column], bottom: ys[row] }
      if cell.is_empty() or frames.count(frame => frame.has(cell.left, cell.top)) > 1 { continue }
      owner = frames.find_where(frame => frame.has(cell.left, cell.top)) else continue
      areas[owner] += area_enclosed(outline, cell)
    }
  }

  areas
}

// A line that only runs along the rectangle's edge doesn't count.
fn passes_through(from: Point, to: Point, rect: Rect) -> Bool {
  Rect { left, top, right, bottom } = rect
  if max(from.x, to.x) <= left or min(from.x, to.x) >= right { return false }
  if max(from.y, to.y) <= top or min(from.y, to.y) >= bottom { return false }
  sides = [(left, top), (right, top), (left, bottom), (right, bottom)].map(((x, y)) => {
    (to.x - from.x) * (y - from.y) - (x - from.x) * (to.y - from.y)
  })

  sides.any(side => side > 0) and sides.any(side => side < 0)
}

type Near = Int where 1 <= it <= 1500

test "whatever the sketch, the park is just what's inside its outline" (corners: [(Near, Near)]) {
  outline = along_hectares(corners.map(((x, y)) => Point { x, y }))
  park = survey(outline)

  // Where an outline crosses itself, what it goes round twice is outside it.
  for y in 25..1600 by 50 {
    for x in 25..1600 by 50 {
      expect is_park(park, x, y) == (winding(outline, x, y) % 2 != 0)
    }
  }
}

test "away from its line, a sketch encloses what its outline does" (corners: [(Near, Near)]) {
  sketch = corners.map(((x, y)) => Point { x, y })
  outline = along_hectares(sketch)
  lines = List.filled_by(sketch.size, at => (sketch[at], sketch[(at + 1) % sketch.size]))
  for y in 50..1600 by 100 {
    for x in 50..1600 by 100 {
      near = Rect { left: x, top: y, right: x, bottom: y }.inset(-100, -100)
      if lines.any(((from, to)) => passes_through(from, to, near)) { continue }
      expect winding(outline, x, y) == winding(sketch, x, y)
    }
  }
}
