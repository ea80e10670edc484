import ./ground { Point }
import ./placing { PlacedSheet }
import ./sheet_design { a1_at_25k }

test "a strip 45 km long, worked by hand" {
  // Two sheets of 801 mm have to span 46 km with their overlap, which they do from 1:28,714. One
  // spans 45 km from 1:56,180.
  strip = Park(450, List.filled(10, List.filled(450, true)))
  expect of(strip, a1_at_25k, :fitted) == [
    Step { first: 20_000, last: 28_500, sheets: 3 },
    Step { first: 29_000, last: 56_000, sheets: 2 },
    Step { first: 56_500, last: 60_000, sheets: 1 },
  ]
}

test "placed sheets are counted at every scale, and grow with it" {
  // The portrait sheet's 554 mm span the 20 km strip from 1:36,102. The other is nowhere near.
  strip = Park(200, List.filled(10, List.filled(200, true)))
  placed: List<PlacedSheet> = [
    PlacedSheet { x: 10_000, y: 0, orientation: :portrait },
    PlacedSheet { x: 0, y: 100_000, orientation: :landscape },
  ]
  expect of(strip, a1_at_25k, :by_hand(Point { x: 0, y: 0 }, placed)) == [
    Step { first: 20_000, last: 36_000, sheets: 4 },
    Step { first: 36_500, last: 60_000, sheets: 2 },
  ]
}

const uneven = [
  Step { first: 20_000, last: 24_500, sheets: 5 },
  Step { first: 25_000, last: 29_500, sheets: 6 },
  Step { first: 30_000, last: 60_000, sheets: 4 },
]

expect next_saving(uneven, 22_000, 5) == uneven[2]
expect next_saving(uneven, 30_000, 4) is none
expect neighbour(uneven, 29_500, -1) == uneven[0]
expect neighbour(uneven, 22_000, -1) is none
