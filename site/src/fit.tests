import ./carrow
import ./sheet_design { Paper, Overlap, Scale, a1_at_25k }

const trials: List<(Scale, Paper, Overlap)> = [
  (25_000, :a1, 1000), (27_500, :a1, 0), (40_000, :a2, 3000), (33_000, :b2, 500),
]

test "the search does as well as trying every position" {
  (scale, paper, overlap) = trials[each(0..trials.size)]
  (park, design) = (carrow.survey(), SheetDesign { ..a1_at_25k, scale, paper, overlap })
  tried = positions(park, design)
  expect tried.width() * 100 >= design.pitch().width
  expect tried.height() * 100 >= design.pitch().height

  var fewest = 1000
  for y in tried.top..tried.bottom {
    for x in tried.left..tried.right {
      fewest = min(fewest, grid.lay_out(park, design, Point { x: x * 100, y: y * 100 }).size)
    }
  }

  expect grid.lay_out(park, design, best_anchor(park, design)).size == fewest
}

type Place = Int where 0 <= it <= 500
type Side = Int where 1 <= it <= 40

test "a block is never ruled out by more sheets than its corners take" (
  cases: [(SheetDesign, Place, Place, Side, Side)],
) {
  park = carrow.survey()
  for (design, left, top, width, height) in cases {
    block = Rect { left, top, right: left + width, bottom: top + height }
    at_least = sheets_at_least(park, design, block)
    for y in [top, block.bottom - 1] {
      for x in [left, block.right - 1] {
        expect at_least <= grid.lay_out(park, design, Point { x: x * 100, y: y * 100 }).size
      }
    }
  }
}
