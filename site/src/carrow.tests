import ./ground { Rect }

fn is_park(park: Park, x: Int, y: Int) -> Bool {
  park.touches(Rect { left: x, top: y, right: x + 1, bottom: y + 1 })
}

test "every metre of the boundary that's drawn is in the park that's covered" {
  park = survey()
  for at, from in boundary {
    to = boundary[(at + 1) % boundary.size]
    for n in 0..1000 {
      expect is_park(park, from.x + (to.x - from.x) * n / 1000, from.y + (to.y - from.y) * n / 1000)
    }
  }
}

// Counts how often the boundary winds round a point, which isn't how the survey does it.
fn winding(x: Int, y: Int) -> Int {
  var turns = 0
  for at, from in boundary {
    to = boundary[(at + 1) % boundary.size]
    side = (to.x - from.x) * (y - from.y) - (x - from.x) * (to.y - from.y)
    if from.y <= y < to.y and side > 0 { turns += 1 }
    if to.y <= y < from.y and side < 0 { turns -= 1 }
  }

  turns
}

test "what's inside the boundary is park, and what's well outside it isn't" {
  park = survey()
  for y in 0..42_000 by 370 {
    for x in 0..56_000 by 370 {
      if winding(x, y) != 0 {
        expect is_park(park, x, y)
      } else if is_park(park, x, y) {
        // The boundary's points are up to 600 metres apart.
        expect boundary.any(point => (point.x - x).abs() < 410 and (point.y - y).abs() < 410)
      }
    }
  }
}

test "each place is in the park, and is the nearest to itself" {
  park = survey()
  for place in places {
    expect is_park(park, place.at.x, place.at.y) and nearest_place(place.at) == place.name
  }
}
