import ./carrow { Place }
import ./ground { Point }
import ./placing { PlacedSheet, PlacedSheets }
import ./plan { opening }
import ./series { Series }
import ./sheet_design { SheetDesign }

// A unit of the drawing is 100 m here, so the index reaches 38 km to each side.
const close_up = Camera { centre: Point { x: 0, y: 0 }, unit: 100 }

fn sheet_at(number: Int, x: Int, y: Int, is_sliver: Bool = true) -> Sheet {
  frame = Rect { left: x, top: y, right: x, bottom: y }.inset(-4000, -4000)
  Sheet {
    number,
    id: :on_grid(Point { x, y }),
    frame,
    own_ground: [frame],
    park_area: 1,
    own_area: 1,
    is_sliver,
  }
}

fn captioned(screen: Screen, sheets: [Sheet]) -> List<Int> {
  labels = ScreenLabels(sheets, close_up, screen)
  sheets.filter(sheet => labels.has_caption(sheet)).map(sheet => sheet.number)
}

test "a caption makes way for the number below it" {
  sheets = [sheet_at(1, 0, 0), sheet_at(2, 0, 5000, is_sliver: false)]
  expect captioned(:wide, sheets) == [1] and captioned(:phone, sheets).is_empty()
}

test "a caption may pass under its neighbour's number, but not into its caption" {
  expect captioned(:wide, [sheet_at(1, 0, 0), sheet_at(2, 5000, 0, is_sliver: false)]) == [1]
  expect captioned(:wide, [sheet_at(1, 0, 0), sheet_at(2, 5000, 0)]).is_empty()
}

test "a caption isn't shown if the index's edge would cut it off" {
  sheets = [sheet_at(1, each(-33_000, 33_000), 0)]
  expect captioned(:wide, sheets) == [1] and captioned(:phone, sheets).is_empty()
}

// Whether a place is named, when it's this far east and south of the only sheet's number.
fn is_named(east: Int, south: Int, is_sliver: Bool = false, shot: Camera = close_up) -> Bool {
  place = Place { name: "Kelder", kind: :village, at: Point { x: east, y: south } }
  Lettering([sheet_at(1, 0, 0, is_sliver: is_sliver)], [place], shot).named == [place]
}

test "a name makes way for a number that's up to 40 units aside, 27 above it or 13 below" {
  (east, south) = each((4000, 0), (-4000, 0), (0, 2700), (0, -1300))
  expect not is_named(east, south)
  expect is_named(east + east.clamp(-1, 1), south + south.clamp(-1, 1))
}

test "a name makes way for a caption that it would overlap, and not for one that it touches" {
  expect is_named(8199, 2500) and not is_named(8199, 2500, is_sliver: true)
  expect is_named(8200, 2500, is_sliver: true)
}

test "no place is named once a unit is 150 metres" {
  expect [149, 150].map(unit => is_named(20_000, 0, shot: Camera { ..close_up, unit }))
    == [true, false]
}

type Metres = Int where -100_000 <= it <= 100_000

test "no two labels meet, on either screen" (design: SheetDesign, x: Metres, y: Metres) {
  expect_apart(design, Point { x, y }, [])
}

test "nor do they wherever sheets are placed, even on one centre" (
  design: SheetDesign,
  placed: PlacedSheets,
  is_stacked: Bool,
) {
  expect_apart(
    design,
    plan.opening_anchor,
    if is_stacked { placed.map(_ => placed[0]) } else { placed },
  )
}

test "nor for the most sheets, seen from furthest away" {
  design = SheetDesign { ..opening.design, scale: 20_000, paper: :a2, margin: 40, overlap: 3000 }
  corner = each(-100_000, 100_000)
  far = List.filled(19, PlacedSheet { x: corner, y: corner, orientation: :landscape })
  expect_apart(
    design,
    plan.opening_anchor,
    far + [PlacedSheet { x: -corner, y: -corner, orientation: :landscape }],
  )
}

test "of two numbers on one centre, the grid's stays, and the placed sheet's stands to the west" {
  sheets = [Sheet { ..sheet_at(1, 0, 0), id: :placed(0) }, sheet_at(2, 0, 0, is_sliver: false)]
  expect ScreenLabels(sheets, close_up, :wide).points
    == [Point { x: -2600, y: 0 }, Point { x: 0, y: 0 }]
}

test "two slivers on one centre stand far enough apart for both captions" {
  sheets = [Sheet { ..sheet_at(1, 0, 0), id: :placed(0) }, sheet_at(2, 0, 0)]
  expect captioned(each(Screen.wide, Screen.phone), sheets) == [1, 2]
}

fn expect_apart(design: SheetDesign, anchor: Point, placed: PlacedSheets) {
  park = carrow.survey()
  sheets = Series(park, design, anchor, opening.terms, placed: placed).sheets
  shot = Camera(park.bounds().centre(), sheets.map(sheet => sheet.frame))
  for screen in Screen.all {
    labels = ScreenLabels(sheets, shot, screen)
    boxes = sheets.map(sheet => labels.number(sheet))
      + sheets.filter(sheet => labels.has_caption(sheet)).map(sheet => labels.caption(sheet))
    expect boxes.all(box => boxes.count(other => other.meets(box)) == 1 and shot.shows(box))
  }
}
