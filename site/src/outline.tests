import ./ground { Rect }

test "a square takes each hectare that it reaches into" {
  corners = [(150, 150), (450, 150), (450, 450), (150, 450)]
  park = survey(corners.map(((x, y)) => Point { x, y }))
  expect park.area_in(park.bounds()) == 160_000
  expect park.area_in(Rect { left: 100, top: 100, right: 500, bottom: 500 }) == 160_000
}

test "a bay is left out" {
  corners = [
    (50, 50), (250, 50), (250, 550), (650, 550), (650, 50), (850, 50), (850, 850), (50, 850),
  ]
  park = survey(corners.map(((x, y)) => Point { x, y }))
  expect not park.touches(Rect { left: 300, top: 0, right: 600, bottom: 500 })
  expect park.area_in(park.bounds()) == (81 - 15) * 10_000
}
