// Puts the placed sheets and the grid's in one order, which gives them their numbers.
import ./grid
import ./ground { Point, Rect }
import ./placing { most_placed }
import ./plan
import ./sheet_design { SheetDesign }

// Tells a sheet from the rest, however they're numbered. `at` counts the placed sheets from 0.
pub type SheetId = placed(at: Int) | on_grid(centre: Point)

pub data Slot { id: SheetId, frame: Rect }

// `filling` has the frames of the grid's sheets.
pub fn in_order(
  placed_frames: [Rect],
  filling: [Rect],
  design: SheetDesign,
  anchor: Point,
) -> List<Slot> {
  proved require placed_frames.size <= most_placed
    and grid.is_in_reading_order(filling, design.overlap)
  proved require every frame in filling { grid.has_size(frame, design) }
  claim result.size == placed_frames.size + filling.size
  claim every at, frame in placed_frames { result.has(Slot { id: :placed(at), frame }) }
  claim every frame in filling { result.has(Slot { id: :on_grid(frame.centre()), frame }) }
  claim every slot in result {
    match slot.id {
      :placed(at) => 0 <= at < placed_frames.size and slot.frame == placed_frames[at]
      :on_grid(centre) => filling.has(slot.frame) and centre == slot.frame.centre()
    }
  }

  claim every i, a in result {
    every j, b in result { (a.id == b.id) == (i == j) }
  }

  claim every later in 0..result.size {
    every earlier in 0..later { comes_before(result[earlier], result[later], design, anchor) }
  }

  placed_slots =
    List.filled_by(placed_frames.size, at => Slot { id: :placed(at), frame: placed_frames[at] })
  slots = placed_slots + filling.map(frame => Slot { id: :on_grid(frame.centre()), frame })
  slots.sorted_by(slot => rank(slot, design, anchor))
}

// The rule for numbering, in full.
pub spec fn comes_before(first: Slot, second: Slot, design: SheetDesign, anchor: Point) -> Bool {
  (a, b) = (first.frame.centre(), second.frame.centre())
  (row_a, row_b) = (row_middle(first, design, anchor), row_middle(second, design, anchor))
  if row_a != row_b { return row_a < row_b }
  if a.x != b.x { return a.x < b.x }
  if a.y != b.y { return a.y < b.y }
  :placed(earlier) = first.id else return false
  if second.id is :placed(later) { earlier < later } else { true }
}

spec fn row_middle(slot: Slot, design: SheetDesign, anchor: Point) -> Int {
  centre = slot.frame.centre()
  if slot.id is :placed(_) { plan.recentre(anchor, centre, design).y } else { centre.y }
}

// Rows go from north to south, and each goes by centres. On one centre, the grid's sheet is last.
fn rank(slot: Slot, design: SheetDesign, anchor: Point) -> (Int, Int, Int, Int) {
  centre = slot.frame.centre()
  match slot.id {
    :placed(at) => (plan.recentre(anchor, centre, design).y, centre.x, centre.y, at)
    :on_grid(_) => (centre.y, centre.x, centre.y, most_placed)
  }
}
