// Moves the grid, and moves, turns or releases the selected sheet.
import widgets/toasts
import ./following
import ./ground { Point }
import ./numbering { SheetId }
import ./placing { Refusal }
import ./plan { Layout }
import ./planner
import ./selection
import ./series { Sheet }
import ./sheet_design { Orientation }
import ./words

// The grid and the sheets move by whole steps of this many metres, so the keys reach wherever a
// drag does.
pub const step = 100

// What a move starts from, and what calling it off goes back to.
pub data Arrangement { layout: Layout, anchor: Point, selected: Sheet? }

pub live arrangement = Arrangement {
  layout: planner.layout,
  anchor: planner.anchor,
  selected: selection.sheet,
}

pub fn move_grid(from: Arrangement, east: Int, south: Int) {
  moved =
    plan.recentre(from.anchor.moved(east, south), planner.park.bounds().centre(), planner.design)
  planner.set_layout(:by_hand(moved, from.layout.placed()))
  selection.select(from.selected.map(sheet => following.after_move(sheet.id, east, south)))
}

// A drag that comes back to where it began places nothing.
pub fn move_sheet(from: Arrangement, east: Int, south: Int) {
  sheet = from.selected else return
  if east == 0 and south == 0 { return go_back(from) }
  place(from, sheet.id, sheet.frame.centre().moved(east, south), sheet.orientation())
}

pub fn turn_sheet() {
  sheet = selection.sheet else return
  place(@arrangement, sheet.id, sheet.frame.centre(), sheet.orientation().turned())
}

// This turns Best fit off, and leaves the grid where it is.
fn place(from: Arrangement, id: SheetId, centre: Point, orientation: Orientation) {
  before = from.layout.placed()
  at = if id is :placed(known) { known } else { before.size }
  placed = placing.put(before, at, centre, orientation) catch refusal {
    go_back(from)
    explain(refusal)
    return
  }

  planner.set_layout(:by_hand(from.anchor, placed))
  selection.select(:placed(at))
}

// A held key or a drag is refused many times a second, and one notice at a time is enough.
action explain(refusal: Refusal) {
  skip if running for refusal

  _ = await toasts.show_with_button(words.refusal(refusal), "OK", kind: :warning, duration: 5s)
}

pub fn release_sheet() {
  some(:placed(at)) = selection.id else return
  planner.set_layout(:by_hand(planner.anchor, placing.release(planner.layout.placed(), at)))
  selection.select(none)
}

pub fn go_back(to: Arrangement) {
  planner.set_layout(to.layout)
  selection.select(to.selected?.id)
}
