// How much ground the sheet index takes in. It's always centred on the park.
import ./ground { Point, Rect }

// The drawing's size, in its own units.
pub const width = 760
pub const height = 600

// The room that's kept clear around the sheets.
const border = 12

// The metres that one unit of the drawing stands for, if every frame is to be in view. It goes up
// in coarse steps, so that the park holds still through most changes.
pub fn metres_per_unit(centre: Point, frames: [Rect]) -> Int {
  claim every frame in frames { is_in_view(frame, centre, result) }

  var metres = 90
  while not frames.all(frame => is_in_view(frame, centre, metres)) { metres += metres / 8 }

  metres
}

fn is_in_view(frame: Rect, centre: Point, metres: Int) -> Bool {
  across = max(centre.x - frame.left, frame.right - centre.x)
  down = max(centre.y - frame.top, frame.bottom - centre.y)
  across <= (width / 2 - border) * metres and down <= (height / 2 - border) * metres
}

test "the view widens only when a sheet would be cut off" {
  centre = Point { x: 0, y: 0 }
  frame = Rect { left: -33_120, top: 0, right: 0, bottom: 25_920 }
  expect metres_per_unit(centre, [frame]) == 90
  expect metres_per_unit(centre, [Rect { ..frame, left: -33_121 }]) == 101
  expect metres_per_unit(centre, [Rect { ..frame, bottom: 25_921 }]) == 101
}
