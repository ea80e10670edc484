// Lays a grid of sheets over a park, and keeps those that are needed. A sheet's frame is the ground
// that it shows. The grid's anchor is a point that one of its sheets is centred on.
import ./ground { Point, Rect, is_covered }
import ./park { Park }
import ./sheet_design { SheetDesign }

pub spec fn covers(frames: [Rect], park: Park) -> Bool {
  every x: Int, y: Int {
    if park.has(x, y) { is_covered(frames, x, y) }
  }
}

// The frames of the sheets to publish, in reading order.
pub fn lay_out(park: Park, design: SheetDesign, anchor: Point) -> List<Rect> {
  claim covers(result, park)
  claim every frame in result { has_size(frame, design) and park.touches(frame) }

  frames = whole_grid(park.bounds(), design, anchor).filter(frame => park.touches(frame))
  without_spares(park, frames, design.overlap)
}

pub spec fn has_size(frame: Rect, design: SheetDesign) -> Bool {
  size = design.ground_size()
  frame.right - frame.left == size.width and frame.bottom - frame.top == size.height
}

// Enough of the grid to cover `bounds`.
pub fn whole_grid(bounds: Rect, design: SheetDesign, anchor: Point) -> List<Rect> {
  claim every x: Int, y: Int {
    if bounds.has(x, y) { is_covered(result, x, y) }
  }

  claim every frame in result { has_size(frame, design) }

  (size, pitch) = (design.ground_size(), design.pitch())
  lefts = edges(bounds.left, bounds.right, anchor.x - size.width / 2, pitch.width)
  tops = edges(bounds.top, bounds.bottom, anchor.y - size.height / 2, pitch.height)
  tops.flat_map(top => {
    lefts.map(left => Rect { left, top, right: left + size.width, bottom: top + size.height })
  })
}

// Where the sheets begin along one axis, if one of them begins at `through`.
fn edges(from: Int, to: Int, through: Int, pitch: Int) -> List<Int> {
  require pitch > 0
  claim every at in from..to {
    any edge in result { edge <= at < edge + pitch }
  }

  var found = List<Int>(), next = from - (from - through).floor_mod(pitch)
  while next < to {
    found.push(next)
    next += pitch
  }

  found
}

// A sheet is spare if its neighbours show all of its park. That can only be so if it has none
// outside the overlaps. The emptiest go first, since dropping one may make another necessary.
fn without_spares(park: Park, frames: [Rect], overlap: Int) -> List<Rect> {
  proved require covers(frames, park)
  claim covers(result, park)
  claim every frame in result { frames.has(frame) }

  doubtful = frames.filter(frame => not park.touches(frame.inset(overlap, overlap)))
  var kept = frames.list()
  for frame in doubtful.sorted_by(frame => park.area_in(frame)) {
    others = kept.filter(other => other != frame)
    if is_spare(park, frame, others) { kept = others }
  }

  kept
}

fn is_spare(park: Park, frame: Rect, others: [Rect]) -> Bool {
  claim every x: Int, y: Int {
    if result and park.has(x, y) and frame.has(x, y) { is_covered(others, x, y) }
  }

  not frame.without(others).any(piece => park.touches(piece))
}
