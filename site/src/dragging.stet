// One press on the index, which selects a sheet, or drags it or the grid. Three things end it:
// - `lift`, of the last pointer, keeps what it did.
// - `cancel`, for Escape, the browser's menu or a touch that's taken away, puts things back.
// - `let_go`, for Start over, Best fit or Undo, leaves the plan to them.
import extra/gestures { Pointers }
import ./camera { Camera }
import ./ground { Point }
import ./moves { Arrangement }
import ./numbering { SheetId }
import ./planner
import ./selection

// `number` is the sheet whose number was pressed. It's selected if that's a click or a tap.
data Press { stage: Stage = :idle, pointers: Pointers = Pointers(), number: SheetId? = none }

// A press is only a drag once it has gone further than a tap would.
type Stage = idle | pressed(Hold) | dragging(Drag)

// What the first pointer took hold of.
type Hold = grid | selected_sheet

// `east` and `south` are the metres that the drag has gone from `start`.
data Drag { hold: Hold, start: Arrangement, shot: Camera, east: F64 = 0.0, south: F64 = 0.0 }

var current = Press {}

live drag: Drag? = if @current.stage is :dragging(begun) { begun } else { none }

pub live is_idle = @current.stage is :idle
pub live is_dragging = @drag is not none

// The view holds still during a drag, so that what's held stays under the pointer.
pub live shot: Camera = @drag?.shot
  else Camera(planner.park.bounds().centre(), planner.series.sheets.map(sheet => sheet.frame))

// A sheet's number hears a press first, and then the index calls `press`.
pub fn press_number(id: SheetId) { @current.number = id }

pub fn press(event: PointerEvent) {
  // The main button takes hold, as a finger does, and no other button can.
  claim (Pointers.press called) == (event.button == 0)

  if event.button != 0 { return }
  if @is_idle { @current.stage = :pressed(hold_at(event)) }
  @current.pointers.press(event)
}

// A sheet's number is part of it, even where that stands aside.
fn hold_at(event: PointerEvent) -> Hold {
  sheet = selection.sheet else return :grid
  Point { x, y } = @shot.ground_at(event.x / event.width, event.y / event.height)
  if sheet.frame.has(x, y) or @current.number == sheet.id { :selected_sheet } else { :grid }
}

pub fn move(event: PointerEvent) {
  var moved = match @current.stage {
    :idle => return
    :pressed(hold) => Drag { hold, start: moves.arrangement, shot: @shot }
    :dragging(begun) => begun
  }

  motion = @current.pointers.move(event) else return
  metres_per_pixel = F64(moved.shot.unit * camera.width) / event.width
  moved.east += motion.dx * metres_per_pixel
  moved.south += motion.dy * metres_per_pixel
  (east, south) = (in_steps(moved.east), in_steps(moved.south))
  match moved.hold {
    :grid => moves.move_grid(moved.start, east, south)
    :selected_sheet => moves.move_sheet(moved.start, east, south)
  }

  @current.stage = :dragging(moved)
}

// The nearest distance that's a whole number of steps.
fn in_steps(metres: F64) -> Int {
  (metres / F64(moves.step)).round().to_int_clamped() * moves.step
}

pub fn lift(event: PointerEvent) {
  is_tap = @current.pointers.lift(event)
  if @current.number.take() is some(id) and is_tap { selection.select(id) }
  if @current.pointers.count() == 0 { let_go() }
}

// The browser's menu takes the button's release. A finger that rests before it drags sends this
// event too, and has to keep its hold.
pub fn open_menu(event: PointerEvent) {
  claim (cancel never called) == event.touch

  if not event.touch { cancel() }
}

pub fn cancel() {
  if @drag is some(dropped) { moves.go_back(dropped.start) }
  let_go()
}

// Every press ends here. A pointer that's still down is forgotten, so it moves nothing more.
pub fn let_go() { @current = Press {} }
