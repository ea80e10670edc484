// Lays a grid of sheets over a park, and keeps those that are needed. A sheet's frame is the ground
// that it shows. The grid's anchor is a point that one of its sheets is centred on. The
// `placed_frames` are those of the placed sheets, which the grid only has to fill in around.
import ./ground { Point, Rect, is_covered }
import ./park { Park }
import ./sheet_design { Extent, Overlap, SheetDesign }

pub spec fn covers(frames: [Rect], placed_frames: [Rect], park: Park) -> Bool {
  every x: Int, y: Int {
    if park.has(x, y) { is_covered(frames, x, y) or is_covered(placed_frames, x, y) }
  }
}

// Whether some of the park is in this frame and in none of the others, placed or not.
pub spec fn is_needed(frame: Rect, frames: [Rect], placed_frames: [Rect], park: Park) -> Bool {
  any x: Int, y: Int {
    park.has(x, y)
      and frame.has(x, y)
      and not is_covered(placed_frames, x, y)
      and every other in frames { other == frame or not other.has(x, y) }
  }
}

// Whether each frame is east of those before it or in a lower row, and shares no more than the
// overlap.
pub spec fn is_in_reading_order(frames: [Rect], overlap: Int) -> Bool {
  every later in 0..frames.size {
    every earlier in 0..later { precedes(frames[earlier], frames[later], overlap) }
  }
}

spec fn precedes(first: Rect, second: Rect, overlap: Int) -> Bool {
  (second.top == first.top and second.left >= first.right - overlap)
    or second.top >= first.bottom - overlap
}

// The frames of the grid's sheets to publish, in reading order.
pub fn lay_out(
  park: Park,
  design: SheetDesign,
  anchor: Point,
  placed_frames: [Rect] = [],
) -> List<Rect> {
  claim covers(result, placed_frames, park)
  claim every frame in result { has_size(frame, design) and park.touches(frame) }
  claim every frame in result { is_needed(frame, result, placed_frames, park) }
  claim every frame in result { is_on_grid(frame, design, anchor) }
  claim is_in_reading_order(result, design.overlap)

  frames = whole_grid(park.bounds(), design, anchor).filter(frame => park.touches(frame))
  without_spares(park, frames, placed_frames, design.overlap)
}

pub spec fn has_size(frame: Rect, design: SheetDesign) -> Bool {
  size = design.ground_size()
  frame.right - frame.left == size.width and frame.bottom - frame.top == size.height
}

// Whether a frame is a whole number of sheets from the one on the anchor, if each shares just the
// overlap with the next.
pub spec fn is_on_grid(frame: Rect, design: SheetDesign, anchor: Point) -> Bool {
  size = design.ground_size()
  is_in_step(frame.left, anchor.x - size.width / 2, size.width - design.overlap)
    and is_in_step(frame.top, anchor.y - size.height / 2, size.height - design.overlap)
}

spec fn is_in_step(edge: Int, through: Int, pitch: Int) -> Bool {
  pitch > 0 and (edge - through).floor_mod(pitch) == 0
}

// Enough of the grid to cover `bounds`.
pub fn whole_grid(bounds: Rect, design: SheetDesign, anchor: Point) -> List<Rect> {
  claim every x: Int, y: Int {
    if bounds.has(x, y) { is_covered(result, x, y) }
  }

  claim every frame in result { has_size(frame, design) }
  claim every frame in result { is_on_grid(frame, design, anchor) }
  claim is_in_reading_order(result, design.overlap)

  (size, pitch) = (design.ground_size(), design.pitch())
  lefts = edges(bounds.left, bounds.right, anchor.x - size.width / 2, pitch.width)
  tops = edges(bounds.top, bounds.bottom, anchor.y - size.height / 2, pitch.height)
  var frames = List<Rect>()
  for at, top in tops {
    invariant every frame in frames {
      every later in tops[at..] { frame.bottom - design.overlap <= later }
    }

    invariant every earlier in tops[..at] {
      every left in lefts { frames.has(frame_at(left, earlier, size)) }
    }

    row = lefts.map(left => frame_at(left, top, size))
    prove is_in_reading_order(row, design.overlap)
    frames.extend(row)
  }

  frames
}

fn frame_at(left: Int, top: Int, size: Extent) -> Rect {
  Rect { left, top, right: left + size.width, bottom: top + size.height }
}

// Where the sheets begin along one axis, if one of them begins at `through`.
fn edges(from: Int, to: Int, through: Int, pitch: Int) -> List<Int> {
  require pitch > 0
  claim every at in from..to {
    any edge in result { edge <= at < edge + pitch }
  }

  claim every later in 0..result.size {
    every earlier in 0..later { result[earlier] + pitch <= result[later] }
  }

  claim every edge in result { is_in_step(edge, through, pitch) }

  var found = List<Int>(), next = from - (from - through).floor_mod(pitch)
  while next < to {
    found.push(next)
    next += pitch
  }

  found
}

// A sheet is spare if the others show all of its park. That can only be so if the placed ones show
// all that it has outside the overlaps. The emptiest go first, since dropping one may make another
// necessary.
fn without_spares(
  park: Park,
  frames: [Rect],
  placed_frames: [Rect],
  overlap: Overlap,
) -> List<Rect> {
  proved require covers(frames, placed_frames, park) and is_in_reading_order(frames, overlap)
  claim covers(result, placed_frames, park)
  claim every frame in result { frames.has(frame) }
  claim every frame in result { is_needed(frame, result, placed_frames, park) }
  claim is_in_reading_order(result, overlap)

  doubtful =
    frames.filter(frame => is_all_shown(park, frame.inset(overlap, overlap), placed_frames))
  emptiest_first = doubtful.sorted_by(frame => park.area_in(frame))
  prove every frame in frames {
    is_needed(frame, frames, placed_frames, park) or emptiest_first.has(frame)
  } by {
    middle_is_its_own(park, frames, placed_frames, frame, overlap)
  }

  var kept = frames.list()
  for at, frame in emptiest_first {
    invariant every one in kept {
      is_needed(one, kept, placed_frames, park) or emptiest_first[at..].has(one)
    }

    others = kept.filter(other => other != frame)
    prove every one in others {
      if is_needed(one, kept, placed_frames, park) { is_needed(one, others, placed_frames, park) }
    }

    prove every one in others {
      is_needed(one, others, placed_frames, park) or emptiest_first[at + 1..].has(one)
    }

    if is_spare(park, frame, others, placed_frames) { kept = others }
  }

  kept
}

fn is_spare(park: Park, frame: Rect, others: [Rect], placed_frames: [Rect]) -> Bool {
  claim result == every x: Int, y: Int {
    if park.has(x, y) and frame.has(x, y) {
      is_covered(others, x, y) or is_covered(placed_frames, x, y)
    }
  }

  frame.without(others).all(piece => is_all_shown(park, piece, placed_frames))
}

fn is_all_shown(park: Park, ground: Rect, placed_frames: [Rect]) -> Bool {
  claim result == every x: Int, y: Int {
    if park.has(x, y) and ground.has(x, y) { is_covered(placed_frames, x, y) }
  }

  // Best fit asks this very often, with nothing placed.
  if placed_frames.is_empty() { return not park.touches(ground) }
  not ground.without(placed_frames).any(piece => park.touches(piece))
}

// Inside a frame's overlaps, no other frame of the grid reaches.
proof fn middle_is_its_own(
  park: Park,
  frames: [Rect],
  placed_frames: [Rect],
  frame: Rect,
  overlap: Overlap,
) {
  require frames.has(frame) and is_in_reading_order(frames, overlap)
  claim every x in frame.left + overlap..frame.right - overlap {
    every y in frame.top + overlap..frame.bottom - overlap {
      if park.has(x, y) and not is_covered(placed_frames, x, y) {
        is_needed(frame, frames, placed_frames, park)
      }
    }
  }
}
