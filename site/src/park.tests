// Makes a park from a picture, in which each # is a hectare.
pub fn drawn(rows: [Str]) -> Park {
  Park(rows[0].size, rows.map(row => row.bytes.map(mark => mark == '#')))
}

const picture = ["##..", ".#..", ".###"]

test "a sheet that only shares an edge with the park doesn't touch it" {
  park = drawn(picture)
  expect not park.touches(Rect { left: 200, top: 0, right: 400, bottom: 200 })
  expect park.touches(Rect { left: 199, top: 0, right: 400, bottom: 200 })
  expect park.area_in(Rect { left: 199, top: 0, right: 400, bottom: 200 }) == 200
  expect park.area_in(park.bounds()) == 60_000
}

type Near = Int where -50 <= it <= 450

test "measures as counting each hectare would" (left: Near, top: Near, right: Near, bottom: Near) {
  rect = Rect { left, top, right, bottom }
  var area = 0
  for row, marks in picture {
    for column, mark in marks.bytes {
      (x, y) = (column * 100, row * 100)
      part = rect.intersection(Rect { left: x, top: y, right: x + 100, bottom: y + 100 })
      if mark == '#' and not part.is_empty() { area += part.area() }
    }
  }

  expect drawn(picture).area_in(rect) == area
  expect drawn(picture).touches(rect) == (area > 0)
}
