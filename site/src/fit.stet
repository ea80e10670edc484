// Finds where to put the grid so that it needs the fewest sheets. The answer is as good as trying
// every 100 metres, but most of those positions are ruled out a block at a time.
import ./grid
import ./ground { Point, Rect, is_covered }
import ./park { Park }
import ./sheet_design { SheetDesign }

// The grid moves in steps of this many metres.
pub const grid_step = 100

pub fn best_anchor(park: Park, design: SheetDesign) -> Point {
  var blocks: List<Rect> = [positions(park, design)]
  var best = middle(blocks[0]), fewest = Int.max_value()

  // Large blocks go first, so that a position with room to spare beats one that only just works.
  while not blocks.is_empty() {
    var smaller = List<Rect>()
    for block in blocks {
      if sheets_at_least(park, design, block) >= fewest { continue }
      count = grid.lay_out(park, design, middle(block)).size
      if count < fewest { (best, fewest) = (middle(block), count) }
      if block.area() > 1 { smaller.extend(halves(block)) }
    }

    blocks = smaller
  }

  best
}

// The anchors to try, counted in grid steps. The grid repeats, so one pitch each way has them all.
fn positions(park: Park, design: SheetDesign) -> Rect {
  (centre, pitch) = (park.bounds().centre(), design.pitch())
  left = (centre.x - pitch.width / 2) / grid_step
  top = (centre.y - pitch.height / 2) / grid_step
  Rect {
    left,
    top,
    right: left + pitch.width.ceil_div(grid_step),
    bottom: top + pitch.height.ceil_div(grid_step),
  }
}

fn middle(block: Rect) -> Point {
  Point { x: block.centre().x * grid_step, y: block.centre().y * grid_step }
}

fn halves(block: Rect) -> List<Rect> {
  claim every x: Int, y: Int { is_covered(result, x, y) == block.has(x, y) }

  Point { x, y } = block.centre()
  if block.width() >= block.height() {
    [Rect { ..block, right: x }, Rect { ..block, left: x }]
  } else {
    [Rect { ..block, bottom: y }, Rect { ..block, top: y }]
  }
}

// Counts the sheets that have some park to themselves, wherever in the block the anchor is.
fn sheets_at_least(park: Park, design: SheetDesign, block: Rect) -> Int {
  across = design.overlap + block.width() / 2 * grid_step
  down = design.overlap + block.height() / 2 * grid_step
  frames = grid.whole_grid(park.bounds(), design, middle(block))
  frames.count(frame => park.touches(frame.inset(across, down)))
}
