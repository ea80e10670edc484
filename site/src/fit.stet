// Finds where to put the grid so that it needs the fewest sheets. The answer is as good as trying
// every metre, but only some positions can matter, and most of those are ruled out a block at a
// time.
import ./grid
import ./ground { Point, Rect, is_covered }
import ./park { Park, hectare_side }
import ./sheet_design { SheetDesign }

pub fn best_anchor(park: Park, design: SheetDesign) -> Point {
  anchors = Anchors(park, design)
  var blocks: List<Rect> = [anchors.all()]
  var best = anchors.middle(blocks[0]), fewest = Int.max_value()

  // Large blocks go first, so that a position with room to spare beats one that only just works.
  while not blocks.is_empty() {
    var smaller = List<Rect>()
    for block in blocks {
      if anchors.sheets_at_least(park, design, block) >= fewest { continue }
      count = grid.lay_out(park, design, anchors.middle(block)).size
      if count < fewest { (best, fewest) = (anchors.middle(block), count) }
      if block.area() > 1 { smaller.extend(halves(block)) }
    }

    blocks = smaller
  }

  best
}

// The anchors to try are each x with each y. A block of them is a stretch of each list.
type Anchors { xs: List<Int>, ys: List<Int> }

// Sheets that cover the park can slide east until the west edge of one is on a hectare's side, and
// still cover it. So they can south, and no other position need be tried.
fn Anchors.new(park: Park, design: SheetDesign) -> Anchors {
  (bounds, size, pitch) = (park.bounds(), design.ground_size(), design.pitch())
  Anchors {
    xs: stops(bounds.width(), size.width, pitch.width),
    ys: stops(bounds.height(), size.height, pitch.height),
  }
}

// Along one axis, the anchors that begin a sheet on a hectare's side. The grid repeats, so one
// pitch about the park's centre has them all.
fn stops(span: Int, size: Int, pitch: Int) -> List<Int> {
  lowest = span / 2 - pitch / 2
  var found = Set<Int>()

  // Going on to a whole pitch lets a sheet that's larger than the park be centred on it.
  for side in 0..max(span, pitch) by hectare_side {
    found.add(lowest + (side + size / 2 - lowest).floor_mod(pitch))
  }

  found.keys().sorted()
}

fn Anchors.all(self) -> Rect { Rect { left: 0, top: 0, right: @xs.size, bottom: @ys.size } }

fn Anchors.at(self, column: Int, row: Int) -> Point { Point { x: @xs[column], y: @ys[row] } }

fn Anchors.middle(self, block: Rect) -> Point { @at(block.centre().x, block.centre().y) }

fn halves(block: Rect) -> List<Rect> {
  claim every x: Int, y: Int { is_covered(result, x, y) == block.has(x, y) }

  Point { x, y } = block.centre()
  if block.width() >= block.height() {
    [Rect { ..block, right: x }, Rect { ..block, left: x }]
  } else {
    [Rect { ..block, bottom: y }, Rect { ..block, top: y }]
  }
}

// Counts the sheets that have some park to themselves wherever in the block the anchor is, and one
// more if there's park that they never reach.
fn Anchors.sheets_at_least(self, park: Park, design: SheetDesign, block: Rect) -> Int {
  (first, last) = (@at(block.left, block.top), @at(block.right - 1, block.bottom - 1))
  middle = @middle(block)
  across = max(middle.x - first.x, last.x - middle.x)
  down = max(middle.y - first.y, last.y - middle.y)
  var reaches = List<Rect>(), others = List<Rect>()
  for frame in grid.whole_grid(park.bounds(), design, middle) {
    if park.touches(frame.inset(design.overlap + across, design.overlap + down)) {
      reaches.push(frame.inset(-across, -down))
    } else if park.touches(frame) {
      others.push(frame)
    }
  }

  needs_another = others.any(frame => frame.without(reaches).any(piece => park.touches(piece)))
  if needs_another { reaches.size + 1 } else { reaches.size }
}
