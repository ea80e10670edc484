import ./ground { Rect }

test "a square takes each hectare that it reaches into" {
  corners = [(150, 150), (450, 150), (450, 450), (150, 450)]
  park = survey(corners.map(((x, y)) => Point { x, y }))
  expect park.area_in(park.bounds()) == 160_000
  expect park.area_in(Rect { left: 100, top: 100, right: 500, bottom: 500 }) == 160_000
}

test "a bay is left out" {
  corners = [
    (50, 50), (250, 50), (250, 550), (650, 550), (650, 50), (850, 50), (850, 850), (50, 850),
  ]
  park = survey(corners.map(((x, y)) => Point { x, y }))
  expect not park.touches(Rect { left: 300, top: 0, right: 600, bottom: 500 })
  expect park.area_in(park.bounds()) == (81 - 15) * 10_000
}

pub fn is_park(park: Park, x: Int, y: Int) -> Bool {
  park.touches(Rect { left: x, top: y, right: x + 1, bottom: y + 1 })
}

// Counts how often an outline winds round a point, which isn't how the survey does it.
pub fn winding(outline: [Point], x: Int, y: Int) -> Int {
  var turns = 0
  for at, from in outline {
    to = outline[(at + 1) % outline.size]
    side = (to.x - from.x) * (y - from.y) - (x - from.x) * (to.y - from.y)
    if from.y <= y < to.y and side > 0 { turns += 1 }
    if to.y <= y < from.y and side < 0 { turns -= 1 }
  }

  turns
}

// Whether any of a rectangle is inside an outline, going by the line and not by hectares.
pub fn encloses_some(outline: [Point], rect: Rect) -> Bool {
  for at, from in outline {
    if passes_through(from, outline[(at + 1) % outline.size], rect) { return true }
  }

  winding(outline, rect.centre().x, rect.centre().y) != 0
}

// Whether none of the ground inside an outline is left off the frames.
pub fn is_all_on(outline: [Point], frames: [Rect]) -> Bool {
  everywhere = Rect { left: -100_000, top: -100_000, right: 100_000, bottom: 100_000 }
  not everywhere.without(frames).any(piece => encloses_some(outline, piece))
}

// A line that only runs along the rectangle's edge doesn't count.
fn passes_through(from: Point, to: Point, rect: Rect) -> Bool {
  Rect { left, top, right, bottom } = rect
  if max(from.x, to.x) <= left or min(from.x, to.x) >= right { return false }
  if max(from.y, to.y) <= top or min(from.y, to.y) >= bottom { return false }
  sides = [(left, top), (right, top), (left, bottom), (right, bottom)].map(((x, y)) => {
    (to.x - from.x) * (y - from.y) - (x - from.x) * (to.y - from.y)
  })

  sides.any(side => side > 0) and sides.any(side => side < 0)
}

type Near = Int where 1 <= it <= 1500

test "whatever the outline, its line and its inside are park" (corners: [(Near, Near)]) {
  outline = corners.map(((x, y)) => Point { x, y })
  park = survey(outline)
  for at, from in outline {
    to = outline[(at + 1) % outline.size]
    for n in 0..200 {
      expect is_park(park, from.x + (to.x - from.x) * n / 200, from.y + (to.y - from.y) * n / 200)
    }
  }

  // Where an outline crosses itself, what it goes round twice is outside it.
  for y in 0..1500 by 50 {
    for x in 0..1500 by 50 {
      expect is_park(park, x, y) or winding(outline, x, y) % 2 == 0
    }
  }
}
