// A press on the index, which selects a sheet, or drags it or the grid.
import extra/gestures { Pointers }
import ./camera { Camera }
import ./ground { Point }
import ./moves { Arrangement }
import ./numbering { SheetId }
import ./planner
import ./selection

// `east` and `south` are the metres that the drag has gone from `start`.
data Drag { start: Arrangement, shot: Camera, east: F64 = 0.0, south: F64 = 0.0 }

var pointers = Pointers()
var drag: Drag? = none

// The sheet whose number is being pressed. It's selected if that turns out to be a click or a tap.
var pressed_number: SheetId? = none

// Whether the press took hold of the selected sheet, and not of the grid.
var holds_sheet = false

pub live is_pressed = @pointers.count() > 0
pub live is_held = @drag is not none

// The view holds still during a drag, so that what's held stays under the pointer.
pub live shot: Camera = @drag?.shot
  else Camera(planner.park.bounds().centre(), planner.series.sheets.map(sheet => sheet.frame))

pub fn press(event: PointerEvent) {
  // The main button takes hold, as a finger does, and no other button can.
  claim (Pointers.press called) == (event.button == 0)

  if event.button != 0 { return }
  if @pointers.count() == 0 { @holds_sheet = is_on_selected(event) }
  @pointers.press(event)
}

// A sheet's number is part of it, even where that stands aside.
fn is_on_selected(event: PointerEvent) -> Bool {
  sheet = selection.sheet else return false
  Point { x, y } = @shot.ground_at(event.x / event.width, event.y / event.height)
  sheet.frame.has(x, y) or @pressed_number == sheet.id
}

pub fn press_number(id: SheetId) { @pressed_number = id }

pub fn move(event: PointerEvent) {
  motion = @pointers.move(event) else return
  var moved = @drag else Drag { start: moves.arrangement, shot: @shot }
  metres_per_pixel = F64(moved.shot.unit * camera.width) / event.width
  moved.east += motion.dx * metres_per_pixel
  moved.south += motion.dy * metres_per_pixel
  (east, south) = (in_steps(moved.east), in_steps(moved.south))
  if @holds_sheet {
    moves.move_sheet(moved.start, east, south)
  } else {
    moves.move_grid(moved.start, east, south)
  }

  @drag = moved
}

// The nearest distance that's a whole number of steps.
fn in_steps(metres: F64) -> Int {
  (metres / F64(moves.step)).round().to_int_clamped() * moves.step
}

pub fn lift(event: PointerEvent) {
  is_tap = @pointers.lift(event)
  if @pressed_number.take() is some(id) and is_tap { selection.select(id) }
  if @pointers.count() == 0 { @drag = none }
}

// Puts the grid or the sheet back where the drag found it.
pub fn cancel() {
  if @drag is some(dropped) { moves.go_back(dropped.start) }
  let_go()
}

// Leaves the plan as it is, and the rest of the press moves nothing.
pub fn let_go() {
  @drag = none
  @pointers = Pointers()
  @pressed_number = none
}

// The browser's menu takes the button's release. A finger that rests before it drags sends this
// event too, and has to keep its hold.
pub fn open_menu(event: PointerEvent) {
  claim (cancel never called) == event.touch

  if not event.touch { cancel() }
}
