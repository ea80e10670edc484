// Positions on the ground, in whole metres east (x) and south (y) of the survey's corner.

pub data Point { x: Int, y: Int }

pub fn Point.moved(self, east: Int, south: Int) -> Point { Point { x: @x + east, y: @y + south } }

// A rectangle is made of square metres, each named by its north-west corner. So it has those along
// its left and top edges, and not those that begin at `right` or `bottom`.
pub data Rect { left: Int, top: Int, right: Int, bottom: Int }

pub fn Rect.width(self) -> Int { @right - @left }

pub fn Rect.height(self) -> Int { @bottom - @top }

pub fn Rect.area(self) -> Int { @width() * @height() }

pub fn Rect.centre(self) -> Point { Point { x: @left + @width() / 2, y: @top + @height() / 2 } }

pub fn Rect.is_empty(self) -> Bool { @right <= @left or @bottom <= @top }

pub fn Rect.has(self, x: Int, y: Int) -> Bool { @left <= x < @right and @top <= y < @bottom }

// Moves the left and right edges in by `across`, and the other two by `down`.
pub fn Rect.inset(self, across: Int, down: Int) -> Rect {
  Rect { left: @left + across, top: @top + down, right: @right - across, bottom: @bottom - down }
}

pub fn Rect.intersection(self, other: Rect) -> Rect {
  Rect {
    left: max(@left, other.left),
    top: max(@top, other.top),
    right: min(@right, other.right),
    bottom: min(@bottom, other.bottom),
  }
}

pub fn Rect.meets(self, other: Rect) -> Bool { not @intersection(other).is_empty() }

// The ground under a box that's drawn about `origin`, in units of this many metres.
pub fn Rect.on_ground(self, origin: Point, unit: Int) -> Rect {
  Rect {
    left: origin.x + @left * unit,
    top: origin.y + @top * unit,
    right: origin.x + @right * unit,
    bottom: origin.y + @bottom * unit,
  }
}

// What's left of the rectangle once all the holes are cut out, in pieces that don't overlap.
pub fn Rect.without(self, holes: [Rect]) -> List<Rect> {
  claim every x: Int, y: Int {
    is_covered(result, x, y) == (@has(x, y) and not is_covered(holes, x, y))
  }

  var pieces: List<Rect> = [self]
  for hole in holes {
    if not @intersection(hole).is_empty() { pieces = cut(pieces, hole) }
  }

  pieces
}

pub spec fn is_covered(rects: [Rect], x: Int, y: Int) -> Bool {
  any rect in rects { rect.has(x, y) }
}

fn cut(pieces: [Rect], hole: Rect) -> List<Rect> {
  claim every x: Int, y: Int {
    is_covered(result, x, y) == (is_covered(pieces, x, y) and not hole.has(x, y))
  }

  pieces.flat_map(piece => around(piece, hole))
}

fn around(piece: Rect, hole: Rect) -> List<Rect> {
  claim every x: Int, y: Int {
    is_covered(result, x, y) == (piece.has(x, y) and not hole.has(x, y))
  }

  gap = piece.intersection(hole)
  if gap.is_empty() { return [piece] }
  sides = [
    Rect { ..piece, bottom: gap.top },
    Rect { ..piece, top: gap.bottom },
    Rect { ..gap, left: piece.left, right: gap.left },
    Rect { ..gap, left: gap.right, right: piece.right },
  ]
  sides.filter(side => not side.is_empty())
}
