import ./carrow
import ./outline { areas_added, encloses_some, is_all_on }
import ./sheet_design { a1_at_25k }

const terms = Terms { run: 1500, price: 750, making_cost: 320_000, print_rate: 300 }

test "a park 21 km by 10 km spills onto a sliver, which costs as much as the full sheet" {
  park = Park(210, List.filled(100, List.filled(210, true)))
  series = Series(park, a1_at_25k, Point { x: 10_012, y: 6925 }, terms)

  // The first sheet ends at 20,025 m, and the second begins at 19,025 m.
  expect series.sheets.map(sheet => sheet.park_area) == [200_250_000, 19_750_000]
  expect series.sheets.map(sheet => sheet.own_area) == [190_250_000, 9_750_000]
  expect series.slivers().map(sheet => sheet.number) == [2]
  expect series.budget.outlay() == 2 * 635_000
}

test "a sheet that adds exactly a tenth of an even share isn't a sliver, and a metre less is" {
  // Two sheets share 200 km². The first ends at 19 km, which leaves the second 10 km² to add.
  park = Park(200, List.filled(100, List.filled(200, true)))
  exact = Series(park, a1_at_25k, Point { x: 8987, y: 6925 }, terms)
  expect exact.sheets[1].own_area == 10_000_000 and exact.sliver_limit() == 10_000_000
  expect exact.slivers().is_empty()
  under = Series(park, a1_at_25k, Point { x: 8988, y: 6925 }, terms)
  expect under.slivers().map(sheet => sheet.number) == [2]
}

test "of two sheets that both read as 3.7 km², only the one under the limit is a sliver" {
  design = SheetDesign { ..a1_at_25k, scale: 20_000, paper: :b2, margin: 27, overlap: 2600 }
  series = Series(carrow.survey(), design, Point { x: 29_400, y: 19_920 }, terms)
  expect series.sliver_limit() == 3_677_370
  expect series.sheets[10].own_area == 3_677_000 and series.sheets[10].is_sliver
  expect series.sheets[2].own_area == 3_710_400 and not series.sheets[2].is_sliver
}

type Metres = Int where -100_000 <= it <= 100_000

test "Carrow Fells is covered, with no sheet to spare" (plans: [(SheetDesign, Metres, Metres)]) {
  park = carrow.survey()
  for (design, x, y) in plans {
    sheets = Series(park, design, Point { x, y }, terms).sheets
    frames = sheets.map(sheet => sheet.frame)
    expect is_all_on(carrow.boundary, frames)
    for frame in frames {
      own_ground = frame.without(frames.filter(other => other != frame))
      expect own_ground.any(piece => encloses_some(carrow.boundary, piece))
    }

    expect sheets.all(sheet => 0 < sheet.own_area <= sheet.park_area <= sheet.frame.area())
  }
}

test "each sheet adds what the boundary says that it does" (
  design: SheetDesign,
  x: Metres,
  y: Metres,
) {
  sheets = Series(carrow.survey(), design, Point { x, y }, terms).sheets
  added = areas_added(carrow.boundary, sheets.map(sheet => sheet.frame))
  expect sheets.map(sheet => sheet.own_area) == added
  expect sheets.map(sheet => sheet.is_sliver) == added.map(area => area * sheets.size < 99_289_000)
}
