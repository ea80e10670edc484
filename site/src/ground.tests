type Small = Int where 0 <= it <= 8
type Corners = (Small, Small, Small, Small)

fn rect(corners: Corners) -> Rect {
  Rect { left: corners.0, top: corners.1, right: corners.2, bottom: corners.3 }
}

expect rect((0, 0, 8, 6)).without([rect((2, 2, 4, 5))]).sum(piece => piece.area()) == 42
expect rect((1, 1, 5, 5)).without([rect((0, 0, 3, 8)), rect((3, 0, 8, 8))]).is_empty()

test "each square that's in no hole is in exactly one piece" (whole: Corners, cuts: [Corners]) {
  holes = cuts.map(rect)
  pieces = rect(whole).without(holes)
  for y in 0..8 {
    for x in 0..8 {
      is_left = rect(whole).has(x, y) and not holes.any(hole => hole.has(x, y))
      expect pieces.count(piece => piece.has(x, y)) == if is_left { 1 } else { 0 }
    }
  }
}
