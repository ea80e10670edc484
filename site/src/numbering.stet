// Puts the placed sheets and the grid's in one order, which gives them their numbers.
import ./ground { Point, Rect }
import ./placing { most_placed }
import ./plan
import ./sheet_design { SheetDesign }

// Tells a sheet from the rest, however they're numbered. `at` is a place among the placed sheets.
pub type SheetId = placed(at: Int) | on_grid(centre: Point)

pub data Slot { id: SheetId, frame: Rect }

pub fn in_order(placed: [Rect], filling: [Rect], design: SheetDesign, anchor: Point) -> List<Slot> {
  slots = List.filled_by(placed.size, at => Slot { id: :placed(at), frame: placed[at] })
    + filling.map(frame => Slot { id: :on_grid(frame.centre()), frame })
  slots.sorted_by(slot => rank(slot, design, anchor))
}

// Rows go from north to south, and each goes by centres. On one centre, the grid's sheet is last.
fn rank(slot: Slot, design: SheetDesign, anchor: Point) -> (Int, Int, Int, Int) {
  centre = slot.frame.centre()
  match slot.id {
    :placed(at) => (plan.recentre(anchor, centre, design).y, centre.x, centre.y, at)
    :on_grid(_) => (centre.y, centre.x, centre.y, most_placed)
  }
}
