// Sheets that the owner has placed singly, off the grid.
import ./grid
import ./ground { Point, Rect }
import ./sheet_design { Orientation, SheetDesign }

pub const most_placed = 20
pub const farthest = 100_000

pub type Position = Int where -farthest <= it <= farthest

// A sheet's centre, and its own way up.
pub data Placed { x: Position, y: Position, orientation: Orientation }

// They're in the order that they were first placed.
pub type PlacedSheets = List<Placed> where it.size <= most_placed

pub fn Placed.frame(self, design: SheetDesign) -> Rect {
  claim @is_shown_by(result, design)

  size = SheetDesign { ..design, orientation: @orientation }.ground_size()
  (left, top) = (@x - size.width / 2, @y - size.height / 2)
  Rect { left, top, right: left + size.width, bottom: top + size.height }
}

// Whether a frame is just where the sheet was put, the way up that it was left, at the design's
// scale, paper and margin.
pub spec fn Placed.is_shown_by(self, frame: Rect, design: SheetDesign) -> Bool {
  frame.centre() == Point { x: @x, y: @y }
    and grid.has_size(frame, SheetDesign { ..design, orientation: @orientation })
}

pub fn frames(placed: [Placed], design: SheetDesign) -> List<Rect> {
  placed.map(sheet => sheet.frame(design))
}
