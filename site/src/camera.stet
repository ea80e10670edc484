// How much ground the sheet index takes in.
import ./ground { Point, Rect }

// The drawing's size, in its own units.
pub const width = 760
pub const height = 580

// The sheets stay this far from the middle at most, which leaves a little room around them.
const reach_across = width / 2 - 6
const reach_down = height / 2 - 10

// `unit` is the metres that one unit of the drawing stands for.
pub data Camera { centre: Point, unit: Int }

// Shows every frame whole. It zooms out in steps, and strays from the park's centre no further than
// it has to, so that the park holds still through most changes.
pub fn Camera.new(park_centre: Point, frames: [Rect]) -> Camera {
  all = enclosing(frames)
  var unit = 96
  while all.width() > 2 * reach_across * unit or all.height() > 2 * reach_down * unit {
    unit += unit / 9
  }

  (across, down) = (reach_across * unit, reach_down * unit)
  x = park_centre.x.clamp(all.right - across, all.left + across)
  y = park_centre.y.clamp(all.bottom - down, all.top + down)
  Camera { centre: Point { x, y }, unit }
}

pub fn Camera.ground(self) -> Rect {
  drawing = Rect { left: -width / 2, top: -height / 2, right: width / 2, bottom: height / 2 }
  drawing.on_ground(@centre, @unit)
}

// The ground under a point that's this far across and down the drawing, from 0 to 1.
pub fn Camera.ground_at(self, across: F64, down: F64) -> Point {
  seen = @ground()
  Point {
    x: seen.left + (across * F64(seen.width())).to_int_clamped(),
    y: seen.top + (down * F64(seen.height())).to_int_clamped(),
  }
}

pub fn Camera.shows(self, rect: Rect) -> Bool { rect.intersection(@ground()) == rect }

fn enclosing(frames: [Rect]) -> Rect {
  var all = frames[0]
  for frame in frames {
    (all.left, all.top) = (min(all.left, frame.left), min(all.top, frame.top))
    (all.right, all.bottom) = (max(all.right, frame.right), max(all.bottom, frame.bottom))
  }

  all
}
