import ./budget { usual_terms }
import ./carrow
import ./outline { areas_added, encloses_some, is_all_on }
import ./placing { PlacedSheet }
import ./sheet_design { a1_at_25k }

test "a park 21 km by 10 km spills onto a sliver, which costs as much as the full sheet" {
  park = Park(210, List.filled(100, List.filled(210, true)))
  series = Series(park, a1_at_25k, Point { x: 10_012, y: 6925 }, usual_terms)

  // The first sheet ends at 20,025 m, and the second begins at 19,025 m.
  expect series.sheets.map(sheet => sheet.park_area) == [200_250_000, 19_750_000]
  expect series.sheets.map(sheet => sheet.own_area) == [190_250_000, 9_750_000]
  expect series.slivers().map(sheet => sheet.number) == [2]
  expect series.budget.outlay() == 2 * 635_000
}

test "a sheet that adds exactly a tenth of an even share isn't a sliver, and a metre less is" {
  // Two sheets share 200 km². The first ends at 19 km, which leaves the second 10 km² to add.
  park = Park(200, List.filled(100, List.filled(200, true)))
  exact = Series(park, a1_at_25k, Point { x: 8987, y: 6925 }, usual_terms)
  expect exact.sheets[1].own_area == 10_000_000 and exact.sliver_limit() == 10_000_000
  expect exact.slivers().is_empty()
  under = Series(park, a1_at_25k, Point { x: 8988, y: 6925 }, usual_terms)
  expect under.slivers().map(sheet => sheet.number) == [2]
}

test "of two sheets that both read as 3.7 km², only the one under the limit is a sliver" {
  design = SheetDesign { ..a1_at_25k, scale: 20_000, paper: :b2, margin: 27, overlap: 2600 }
  series = Series(carrow.survey(), design, Point { x: 29_400, y: 19_920 }, usual_terms)
  expect series.sliver_limit() == 3_677_370
  expect series.sheets[10].own_area == 3_677_000 and series.sheets[10].is_sliver
  expect series.sheets[2].own_area == 3_710_400 and not series.sheets[2].is_sliver
}

type Metres = Int where -100_000 <= it <= 100_000

test "Carrow Fells is covered, with no sheet to spare" (plans: [(SheetDesign, Metres, Metres)]) {
  park = carrow.survey()
  for (design, x, y) in plans {
    sheets = Series(park, design, Point { x, y }, usual_terms).sheets
    frames = sheets.map(sheet => sheet.frame)
    expect is_all_on(carrow.boundary, frames)
    for frame in frames {
      own_ground = frame.without(frames.filter(other => other != frame))
      expect own_ground.any(piece => encloses_some(carrow.boundary, piece))
    }

    expect sheets.all(sheet => 0 < sheet.own_area <= sheet.park_area <= sheet.frame.area())
  }
}

test "each sheet adds what the boundary says that it does" (
  design: SheetDesign,
  x: Metres,
  y: Metres,
) {
  sheets = Series(carrow.survey(), design, Point { x, y }, usual_terms).sheets
  added = areas_added(carrow.boundary, sheets.map(sheet => sheet.frame))
  expect sheets.map(sheet => sheet.own_area) == added
  expect sheets.map(sheet => sheet.is_sliver) == added.map(area => area * sheets.size < 99_289_000)
}

// The opening plan, with landscape sheets placed on these centres.
fn opening_with(centres: [(Int, Int)]) -> List<Sheet> {
  placed = centres.map(((x, y)) => PlacedSheet { x, y, orientation: :landscape })
  Series(
    carrow.survey(),
    a1_at_25k,
    Point { x: 25_000, y: 18_000 },
    usual_terms,
    placed: placed,
  ).sheets
}

// The placed sheets' numbers, in the order that they were placed.
fn numbers(centres: [(Int, Int)]) -> List<Int> {
  sheets = opening_with(centres)
  List.filled_by(
    centres.size,
    at => sheets.first_where(sheet => sheet.id == :placed(at))?.number else 0,
  )
}

test "a sheet that's midway between two rows is in the northern" {
  expect numbers([(10_000, 24_425)]) == [5] and numbers([(10_000, 24_426)]) == [8]
}

test "a row goes from west to east, then from north to south, then in the order of placing" {
  expect numbers([(-50_000, 19_000), (-50_000, 17_000), (-60_000, 20_000), (-50_000, 17_000)])
    == [7, 5, 4, 6]
}

test "rows go on beyond the park" {
  expect numbers([(-90_000, -80_000), (90_000, -100_000), (-90_000, 90_000), (90_000, 70_000)])
    == [2, 1, 15, 14]
}

test "two sheets in one place are both kept and costed, and neither adds anything" {
  sheets = opening_with([(44_525, 30_850), (44_525, 30_850)])
  expect sheets.size == 11
  expect sheets.filter(sheet => sheet.is_placed()).map(it => (it.number, it.own_area, it.is_sliver))
    == [(9, 0, true), (10, 0, true)]
}

// Sheets that are placed about here are on the park, and make the grid give way.
type Near = Int where -5000 <= it <= 55_000
type Scattered = List<(Near, Near, Bool)> where it.size <= 20

// The grid's sheets, with no short cut. From the emptiest up, one is left out if the others, placed
// or not, show all the park that it would.
fn plain_filling(
  park: Park,
  design: SheetDesign,
  anchor: Point,
  placed_frames: [Rect],
) -> List<Rect> {
  var kept = grid.whole_grid(park.bounds(), design, anchor)
  for frame in kept.sorted_by(it => park.area_in(it)) {
    others = kept.filter(other => other != frame)
    if frame.without(others + placed_frames).sum(piece => park.area_in(piece)) == 0 {
      kept = others
    }
  }

  kept
}

test "wherever sheets are placed, they're all kept, and the grid fills in just the rest" (
  design: SheetDesign,
  at: (Metres, Metres),
  scattered: Scattered,
) {
  (park, anchor) = (carrow.survey(), Point { x: at.0, y: at.1 })
  placed = scattered.map(((x, y, is_tall)) => PlacedSheet {
    x,
    y,
    orientation: if is_tall { :portrait } else { :landscape },
  })

  sheets = Series(park, design, anchor, usual_terms, placed: placed).sheets
  frames = sheets.map(sheet => sheet.frame)
  placed_frames = sheets.filter(sheet => sheet.is_placed()).map(sheet => sheet.frame)
  expect placed_frames.map(it => (it.centre().x, it.centre().y, it.height() > it.width())).sorted()
    == scattered.map(((x, y, is_tall)) => (Int(x), Int(y), is_tall)).sorted()
  expect sheets.filter(sheet => not sheet.is_placed()).map(sheet => sheet.frame)
    == plain_filling(park, design, anchor, placed_frames)
  expect is_all_on(carrow.boundary, frames)
  expect sheets.map(sheet => sheet.own_area) == areas_added(carrow.boundary, frames)
  expect sheets.all(sheet => sheet.is_placed() or sheet.own_area > 0)
}
