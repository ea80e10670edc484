const origin = Point { x: 0, y: 0 }

test "the view moves only when a sheet would be cut off, and widens only when it has to" {
  frame = Rect { left: -35_904, top: 0, right: 0, bottom: 100 }
  expect Camera(origin, [frame]) == Camera { centre: origin, unit: 96 }
  expect Camera(origin, [Rect { ..frame, left: -36_004 }]).centre == Point { x: -100, y: 0 }
  expect Camera(origin, [Rect { ..frame, right: 35_905 }]).unit == 106
}

type Metres = Int where -200_000 <= it <= 200_000

test "every sheet is in view" (first: (Metres, Metres), others: List<(Metres, Metres)>) {
  frames = (others + [first]).map(((left, top)) => {
    Rect { left, top, right: left + 9000, bottom: top + 7000 }
  })

  Camera { centre, unit } = Camera(origin, frames)
  middle = Rect { left: centre.x, top: centre.y, right: centre.x, bottom: centre.y }
  seen = middle.inset(-width / 2 * unit, -height / 2 * unit)
  expect frames.all(frame => frame.intersection(seen) == frame)
}
