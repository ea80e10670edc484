// Selecting a sheet, and moving it or the grid, by the pointer or the keys.
import extra/gestures { Pointers }
import ./camera { Camera }
import ./ground { Point }
import ./numbering { SheetId }
import ./planner { Arrangement }
import ./selection

// The grid and the sheets move by whole steps of this many metres, so the keys reach wherever a
// drag does.
const grid_step = 100

// `east` and `south` are the metres that the drag has gone from `start`.
data Drag { start: Arrangement, shot: Camera, east: F64 = 0.0, south: F64 = 0.0 }

var pointers = Pointers()
var drag: Drag? = none

// The sheet whose number is being pressed. It's selected if that turns out to be a click or a tap.
var pressed_number: SheetId? = none

// Whether the press took hold of the selected sheet, and not of the grid.
var holds_sheet = false

pub live is_held = @drag is not none

// The view holds still during a drag, so that what's held stays under the pointer.
pub live shot: Camera = @drag?.shot
  else Camera(planner.park.bounds().centre(), planner.series.sheets.map(sheet => sheet.frame))

pub fn press(event: PointerEvent) {
  // The main button takes hold, as a finger does, and no other button can.
  claim (Pointers.press called) == (event.button == 0)

  if event.button != 0 { return }
  if @pointers.count() == 0 { @holds_sheet = is_on_selected(event) }
  @pointers.press(event)
}

// A sheet's number is part of it, even where that stands aside.
fn is_on_selected(event: PointerEvent) -> Bool {
  sheet = selection.sheet else return false
  Point { x, y } = @shot.ground_at(event.x / event.width, event.y / event.height)
  sheet.frame.has(x, y) or @pressed_number == sheet.id
}

pub fn press_number(id: SheetId) { @pressed_number = id }

pub fn move(event: PointerEvent) {
  motion = @pointers.move(event) else return
  var moved = @drag else Drag { start: planner.arrangement, shot: @shot }
  metres_per_pixel = F64(moved.shot.unit * camera.width) / event.width
  moved.east += motion.dx * metres_per_pixel
  moved.south += motion.dy * metres_per_pixel
  (east, south) = (in_steps(moved.east), in_steps(moved.south))
  if @holds_sheet {
    planner.move_sheet(moved.start, east, south)
  } else {
    planner.move_grid(moved.start, east, south)
  }

  @drag = moved
}

// The nearest distance that's a whole number of steps.
fn in_steps(metres: F64) -> Int {
  (metres / F64(grid_step)).round().to_int_clamped() * grid_step
}

pub fn lift(event: PointerEvent) {
  is_tap = @pointers.lift(event)
  if @pressed_number.take() is some(id) and is_tap { selection.select(id) }
  if @pointers.count() == 0 { @drag = none }
}

// Selects the next sheet, or with Shift the one before.
fn select_next(event: KeyEvent) {
  sheets = planner.series.sheets
  number = if event.shift {
    (selection.sheet?.number else 1) - 1
  } else {
    (selection.sheet?.number else 0) + 1
  }

  selection.select(sheets[(number - 1).floor_mod(sheets.size)].id)
}

pub fn escape() {
  if @pointers.count() > 0 { cancel() } else { selection.select(none) }
}

// Puts the grid or the sheet back where the drag found it.
pub fn cancel() {
  if @drag is some(dropped) { planner.go_back(dropped.start) }
  let_go()
}

task end_at_reset {
  restart on planner.resets

  let_go()
}

// Leaves the plan as it is, and the rest of the press moves nothing.
fn let_go() {
  @drag = none
  @pointers = Pointers()
  @pressed_number = none
}

// The browser's menu takes the button's release. A finger that rests before it drags sends this
// event too, and has to keep its hold.
pub fn open_menu(event: PointerEvent) {
  claim (cancel never called) == event.touch

  if not event.touch { cancel() }
}

pub fn press_key(event: KeyEvent) {
  if @is_held or event.ctrl or event.alt or event.meta { return }

  // Enter on one of the selected sheet's buttons is for that button.
  if event.key == "Enter" and event.target_is_self { select_next(event) }
  (east, south) = direction(event.key) else return
  event.prevent_default()
  metres = if event.shift { grid_step } else { 5 * grid_step }
  if selection.sheet is none {
    planner.move_grid(planner.arrangement, east * metres, south * metres)
  } else {
    planner.move_sheet(planner.arrangement, east * metres, south * metres)
  }
}

table direction(key: Str) -> (Int, Int)? {
  "ArrowLeft"  => (-1, 0)
  "ArrowRight" => (1, 0)
  "ArrowUp"    => (0, -1)
  "ArrowDown"  => (0, 1)
  else         => none
}
