// Sheets that the owner has placed singly, off the grid. Only a sheet is ever called "placed".
import ./grid
import ./ground { Point, Rect }
import ./sheet_design { Orientation, SheetDesign }

pub const most_placed = 20
pub const farthest = 100_000

pub type Position = Int where -farthest <= it <= farthest

// A sheet's centre, and its own way up.
pub data PlacedSheet { x: Position, y: Position, orientation: Orientation }

// They're in the order that they were first placed.
pub type PlacedSheets = List<PlacedSheet> where it.size <= most_placed

pub fn PlacedSheet.frame(self, design: SheetDesign) -> Rect {
  claim @is_shown_by(result, design)

  size = SheetDesign { ..design, orientation: @orientation }.ground_size()
  (left, top) = (@x - size.width / 2, @y - size.height / 2)
  Rect { left, top, right: left + size.width, bottom: top + size.height }
}

// Whether a frame is just where the sheet was put, the way up that it was left, at the design's
// scale, paper and margin.
pub spec fn PlacedSheet.is_shown_by(self, frame: Rect, design: SheetDesign) -> Bool {
  frame.centre() == Point { x: @x, y: @y }
    and grid.has_size(frame, SheetDesign { ..design, orientation: @orientation })
}

pub fn frames(placed: [PlacedSheet], design: SheetDesign) -> List<Rect> {
  placed.map(sheet => sheet.frame(design))
}

pub type Refusal = too_many | too_far

// Puts a sheet on a centre. `at` says which placed sheet it is, and is the list's size for a new
// one.
pub fn put(placed: PlacedSheets, at: Int, centre: Point, orientation: Orientation) -> PlacedSheets {
  require 0 <= at <= placed.size
  claim fails == (at == 20 or centre.x.abs() > 100_000 or centre.y.abs() > 100_000)
  claim if succeeds {
    result.size == max(placed.size, at + 1)
      and (result[at].x, result[at].y, result[at].orientation) == (centre.x, centre.y, orientation)
      and every other in 0..placed.size { other == at or result[other] == placed[other] }
  }

  if at == most_placed { fail Refusal.too_many }
  x = Position.of(centre.x) else fail Refusal.too_far
  y = Position.of(centre.y) else fail Refusal.too_far
  var sheets: List<PlacedSheet> = placed
  sheet = PlacedSheet { x, y, orientation }
  if at == sheets.size { sheets.push(sheet) } else { sheets[at] = sheet }
  sheets
}

pub fn release(placed: PlacedSheets, at: Int) -> PlacedSheets {
  require 0 <= at < placed.size
  claim result.size == placed.size - 1
  claim every kept, sheet in result {
    sheet == placed[if kept < at { kept } else { kept + 1 }]
  }

  placed[..at] + placed[at + 1..]
}
