import ./outline { is_park, winding }

test "all along the boundary, there's park on the right and none on the left" {
  park = survey()
  for at, from in boundary {
    to = boundary[(at + 1) % boundary.size]
    (east, south) = ((to.x - from.x) / 100, (to.y - from.y) / 100)
    expect east.abs() + south.abs() == 1
    for metres in 1..100 {
      (x, y) = (from.x + east * metres, from.y + south * metres)
      expect is_park(park, x - south, y + east) and not is_park(park, x + south, y - east)
    }
  }
}

test "each hectare inside the boundary is park, and no other is" {
  set_time_limit(120s)
  park = survey()
  for y in 50..42_000 by 100 {
    for x in 50..56_000 by 100 { expect is_park(park, x, y) == (winding(boundary, x, y) != 0) }
  }
}

test "the park that's covered has just the area that's inside the boundary" {
  var doubled = 0
  for at, from in boundary {
    to = boundary[(at + 1) % boundary.size]
    doubled += from.x * to.y - to.x * from.y
  }

  park = survey()
  expect 2 * park.area_in(park.bounds()) == doubled
}

test "each place is in the park, and is the nearest to itself" {
  park = survey()
  for place in places {
    expect is_park(park, place.at.x, place.at.y) and nearest_place(place.at) == place.name
  }
}
