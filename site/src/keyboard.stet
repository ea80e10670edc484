// What the keys do to the index: they select a sheet, and move it or the grid.
import ./dragging
import ./moves
import ./planner
import ./selection

pub fn press_key(event: KeyEvent) {
  if dragging.is_dragging or event.ctrl or event.alt or event.meta { return }

  // Enter on one of the selected sheet's buttons is for that button.
  if event.key == "Enter" and event.target_is_self { select_next(event) }
  (east, south) = direction(event.key) else return
  event.prevent_default()
  metres = if event.shift { moves.step } else { 5 * moves.step }
  if selection.sheet is none {
    moves.move_grid(moves.arrangement, east * metres, south * metres)
  } else {
    moves.move_sheet(moves.arrangement, east * metres, south * metres)
  }
}

table direction(key: Str) -> (Int, Int)? {
  "ArrowLeft"  => (-1, 0)
  "ArrowRight" => (1, 0)
  "ArrowUp"    => (0, -1)
  "ArrowDown"  => (0, 1)
  else         => none
}

// Selects the next sheet, or with Shift the one before.
fn select_next(event: KeyEvent) {
  sheets = planner.series.sheets
  number = if event.shift {
    (selection.sheet?.number else 1) - 1
  } else {
    (selection.sheet?.number else 0) + 1
  }

  selection.select(sheets[(number - 1).floor_mod(sheets.size)].id)
}

// This is heard wherever the focus is.
pub fn escape() {
  if dragging.is_idle { selection.select(none) } else { dragging.cancel() }
}
