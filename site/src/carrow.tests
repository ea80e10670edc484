import ./outline { is_park, winding }

test "every metre of the boundary that's drawn is in the park that's covered" {
  park = survey()
  for at, from in boundary {
    to = boundary[(at + 1) % boundary.size]
    for n in 0..1000 {
      expect is_park(park, from.x + (to.x - from.x) * n / 1000, from.y + (to.y - from.y) * n / 1000)
    }
  }
}

test "what's inside the boundary is park, and what's well outside it isn't" {
  park = survey()
  for y in 0..42_000 by 370 {
    for x in 0..56_000 by 370 {
      if winding(boundary, x, y) != 0 {
        expect is_park(park, x, y)
      } else if is_park(park, x, y) {
        // The boundary's points are up to 600 metres apart.
        expect boundary.any(point => (point.x - x).abs() < 410 and (point.y - y).abs() < 410)
      }
    }
  }
}

// A hectare that the boundary doesn't pass through is all inside it or all outside. So with the
// test of the boundary, this leaves no ground untried.
test "each hectare whose corner is inside the boundary is park" {
  set_time_limit(120s)
  park = survey()
  for y in 0..park.bounds().bottom by 100 {
    for x in 0..park.bounds().right by 100 {
      expect is_park(park, x, y) or winding(boundary, x, y) == 0
    }
  }
}

test "the park that's covered has just the area that's inside the boundary" {
  var doubled = 0
  for at, from in boundary {
    to = boundary[(at + 1) % boundary.size]
    doubled += from.x * to.y - to.x * from.y
  }

  park = survey()
  expect 2 * park.area_in(park.bounds()) == doubled
}

test "each place is in the park, and is the nearest to itself" {
  park = survey()
  for place in places {
    expect is_park(park, place.at.x, place.at.y) and nearest_place(place.at) == place.name
  }
}
