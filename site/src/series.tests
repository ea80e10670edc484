import ./carrow
import ./outline { encloses_some, is_all_on }
import ./sheet_design { a1_at_25k }

const terms = Terms { run: 1500, price: 750, making_cost: 320_000, print_rate: 300 }

test "a park 21 km by 10 km spills onto a sliver, which costs as much as the full sheet" {
  park = Park(210, List.filled(100, List.filled(210, true)))
  series = Series(park, a1_at_25k, Point { x: 10_012, y: 6925 }, terms)

  // The first sheet ends at 20,025 m, and the second begins at 19,025 m.
  expect series.sheets.map(sheet => sheet.park_area) == [200_250_000, 19_750_000]
  expect series.sheets.map(sheet => sheet.own_area) == [190_250_000, 9_750_000]
  expect series.slivers().map(sheet => sheet.number) == [2]
  expect series.budget.outlay() == 2 * 635_000
}

test "a sheet that's exactly a tenth park isn't a sliver" {
  frame = Rect { left: 0, top: 0, right: 100, bottom: 10 }
  expect not Sheet { number: 1, frame, park_area: 100, own_area: 1 }.is_sliver()
  expect Sheet { number: 1, frame, park_area: 99, own_area: 1 }.is_sliver()
}

type Metres = Int where -100_000 <= it <= 100_000

test "Carrow Fells is covered, with no sheet to spare" (plans: [(SheetDesign, Metres, Metres)]) {
  park = carrow.survey()
  for (design, x, y) in plans {
    sheets = Series(park, design, Point { x, y }, terms).sheets
    frames = sheets.map(sheet => sheet.frame)
    expect is_all_on(carrow.boundary, frames)
    for frame in frames {
      own_ground = frame.without(frames.filter(other => other != frame))
      expect own_ground.any(piece => encloses_some(carrow.boundary, piece))
    }

    expect sheets.all(sheet => 0 < sheet.own_area <= sheet.park_area <= sheet.frame.area())
  }
}
