import ./carrow
import ./sheet_design { Paper, Overlap, Scale, a1_at_25k }

const trials: List<(Scale, Paper, Overlap)> = [
  (25_000, :a1, 1000), (27_500, :a1, 0), (40_000, :a2, 3000), (33_000, :b2, 500),
]

test "the search does as well as trying every 100 metres" {
  (scale, paper, overlap) = trials[each(0..trials.size)]
  (park, design) = (carrow.survey(), SheetDesign { ..a1_at_25k, scale, paper, overlap })
  var fewest = 1000
  for y in 0..design.pitch().height by 100 {
    for x in 0..design.pitch().width by 100 {
      fewest = min(fewest, grid.lay_out(park, design, Point { x, y }).size)
    }
  }

  expect grid.lay_out(park, design, best_anchor(park, design)).size == fewest
}

type Offset = Int where 0 <= it < 5000
type Third = Int where 0 <= it < 3

// The hectares that are wholly on any one of the frames, so that they have next to no room to move.
fn park_filling(frames: [Rect]) -> Park {
  columns = (frames.map(frame => frame.right).max() else 0) / 100
  rows = (frames.map(frame => frame.bottom).max() else 0) / 100
  var is_park = List.filled(rows, List.filled(columns, false))
  for frame in frames {
    for row in frame.top.ceil_div(100)..frame.bottom / 100 {
      is_park[row][frame.left.ceil_div(100)..frame.right / 100].fill(true)
    }
  }

  Park(columns, is_park)
}

test "a park that only just fits on some sheets of a grid is fitted on no more" (
  drawn: SheetDesign,
  corner: (Offset, Offset),
  cells: List<(Third, Third)>,
) {
  // Small sheets keep the park quick to build.
  design = SheetDesign { ..drawn, paper: :a2, scale: 20_000 + drawn.scale % 5000 }
  (size, pitch) = (design.ground_size(), design.pitch())
  frames = Set.of(cells + [(0, 0)]).keys().map(((column, row)) => {
    (left, top) = (corner.0 + column * pitch.width, corner.1 + row * pitch.height)
    Rect { left, top, right: left + size.width, bottom: top + size.height }
  })

  park = park_filling(frames)
  expect grid.lay_out(park, design, best_anchor(park, design)).size <= frames.size
}

type Place = Int where 0 <= it <= 500
type Side = Int where 1 <= it <= 40

test "a block is never ruled out by more sheets than its corners take" (
  cases: [(SheetDesign, Place, Place, Side, Side)],
) {
  park = carrow.survey()
  for (design, column, row, width, height) in cases {
    anchors = Anchors(park, design)
    (left, top) = (column % anchors.xs.size, row % anchors.ys.size)
    block =
      Rect { left, top, right: left + width, bottom: top + height }.intersection(anchors.all())
    at_least = anchors.sheets_at_least(park, design, block)
    for y in [top, block.bottom - 1] {
      for x in [left, block.right - 1] {
        expect at_least <= grid.lay_out(park, design, anchors.at(x, y)).size
      }
    }
  }
}

test "a sheet that's larger than the park is centred on it" {
  (park, design) = (carrow.survey(), SheetDesign { ..a1_at_25k, scale: 60_000, paper: :a0 })
  (anchor, centre) = (best_anchor(park, design), park.bounds().centre())
  expect (anchor.x - centre.x).abs() <= 100 and (anchor.y - centre.y).abs() <= 100
}
