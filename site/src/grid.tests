// Each sheet shows 20 km by 14.14 km.
const design = SheetDesign {
  scale: 20_000,
  paper: :b1,
  orientation: :landscape,
  margin: 0,
  overlap: 1000,
}

// A park that's made of blocks, in a survey 30 km square. Their sides are in hectares.
fn park_of(blocks: [(Int, Int, Int, Int)]) -> Park {
  rects = blocks.map(((left, top, right, bottom)) => Rect { left, top, right, bottom })
  Park(300, List.filled_by(300, y => List.filled_by(300, x => rects.any(rect => rect.has(x, y)))))
}

// The north-west corners of the sheets, when the first is in the survey's corner.
fn corners(park: Park, placed_frames: [Rect] = []) -> List<(Int, Int)> {
  lay_out(park, design, Point { x: 10_000, y: 7070 }, placed_frames: placed_frames)
    .map(frame => (frame.left, frame.top))
}

test "a park that just fills a sheet needs no other, and one hectare more does" {
  expect corners(park_of([(0, 0, 200, 141)])) == [(0, 0)]
  expect corners(park_of([(0, 0, 200, 141), (200, 5, 201, 6)])) == [(0, 0), (19_000, 0)]
}

test "a sheet with no park on it is left out" {
  expect corners(park_of([(0, 0, 250, 50), (0, 0, 50, 250)])) == [(0, 0), (19_000, 0), (0, 13_140)]
}

test "a park that lies wholly in an overlap gets one of the four sheets there" {
  expect corners(park_of([(192, 133, 198, 139)])).size == 1
}

test "where either of two sheets could go, the emptier does" {
  // The two northern sheets share the first block. The rest is on the southern ones too.
  shared: List<(Int, Int, Int, Int)> = [(192, 10, 198, 20), (10, 200, 290, 210)]
  south: List<(Int, Int)> = [(0, 13_140), (19_000, 13_140)]
  expect corners(park_of(shared + [(10, 133, 20, 139)])) == [(0, 0)] + south
  expect corners(park_of(shared + [(270, 133, 280, 139)])) == [(19_000, 0)] + south
}

test "a placed sheet stands in for the grid's, until it leaves a metre of park uncovered" {
  park = park_of([(0, 0, 250, 50)])
  sheet = Rect { left: 0, top: 0, right: 20_000, bottom: 14_140 }
  expect corners(park, placed_frames: [sheet]) == [(19_000, 0)]
  expect corners(park, placed_frames: [Rect { ..sheet, left: 1, right: 20_001 }])
    == [(0, 0), (19_000, 0)]
}

test "where a placed sheet lets either of two sheets go, the emptier does" {
  // The placed sheet shows all but the park in the overlap.
  placed_frames = [Rect { left: 5000, top: 5000, right: 25_000, bottom: 19_140 }]
  shared: List<(Int, Int, Int, Int)> = [(192, 10, 198, 20)]
  west = park_of(shared + [(100, 60, 120, 70), (220, 60, 230, 70)])
  east = park_of(shared + [(100, 60, 110, 70), (220, 60, 240, 70)])
  expect corners(west, placed_frames: placed_frames) == [(0, 0)]
    and corners(east, placed_frames: placed_frames) == [(19_000, 0)]
}

test "no park needs no sheets" { expect corners(park_of([])).is_empty() }

test "moving the grid by whole sheets changes nothing" {
  park = park_of([(0, 0, 250, 50), (0, 0, 50, 250)])
  far = Point { x: 700 - 3 * 19_000, y: 300 + 5 * 13_140 }
  expect lay_out(park, design, far) == lay_out(park, design, Point { x: 700, y: 300 })
}
