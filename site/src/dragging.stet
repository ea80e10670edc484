// Moving the grid, by the pointer or the keys.
import extra/gestures { Pointers }
import ./camera { Camera }
import ./ground { Point }
import ./plan { Placement }
import ./planner

// The grid moves by whole steps of this many metres, so the keys reach wherever a drag does.
const grid_step = 100

// `east` and `south` are the metres that the drag has gone from `start`.
data Drag { before: Placement, start: Point, shot: Camera, east: F64 = 0.0, south: F64 = 0.0 }

var pointers = Pointers()
var drag: Drag? = none

pub live is_held = @drag is not none

// The view holds still during a drag, so that the grid stays under the pointer.
pub live shot: Camera = @drag?.shot
  else Camera(planner.park.bounds().centre(), planner.series.sheets.map(sheet => sheet.frame))

pub fn press(event: PointerEvent) {
  // The main button takes hold of the grid, as a finger does, and no other button can.
  claim (Pointers.press called) == (event.button == 0)

  if event.button == 0 { @pointers.press(event) }
}

pub fn move(event: PointerEvent) {
  motion = @pointers.move(event) else return
  var moved = @drag else Drag { before: planner.placement, start: planner.anchor, shot: @shot }
  metres_per_pixel = F64(moved.shot.unit * camera.width) / event.width
  moved.east += motion.dx * metres_per_pixel
  moved.south += motion.dy * metres_per_pixel
  shift(moved.start, in_steps(moved.east), in_steps(moved.south))
  @drag = moved
}

fn in_steps(metres: F64) -> Int { (metres / F64(grid_step)).round().to_int_clamped() }

pub fn lift(event: PointerEvent) {
  @pointers.lift(event)
  if @pointers.count() == 0 { @drag = none }
}

// Puts the grid back where the drag found it.
pub fn cancel() {
  if @drag.take() is some(dropped) { planner.set_placement(dropped.before) }
  @pointers = Pointers()
}

// The browser's menu takes the button's release. A finger that rests before it drags sends this
// event too, and has to keep its hold.
pub fn open_menu(event: PointerEvent) {
  claim (cancel never called) == event.touch

  if not event.touch { cancel() }
}

pub fn press_key(event: KeyEvent) {
  if event.key == "Escape" { cancel() }
  if @is_held or event.ctrl or event.alt or event.meta { return }
  (east, south) = direction(event.key) else return
  event.prevent_default()
  steps = if event.shift { 1 } else { 5 }
  shift(planner.anchor, east * steps, south * steps)
}

table direction(key: Str) -> (Int, Int)? {
  "ArrowLeft"  => (-1, 0)
  "ArrowRight" => (1, 0)
  "ArrowUp"    => (0, -1)
  "ArrowDown"  => (0, 1)
  else         => none
}

fn shift(from: Point, steps_east: Int, steps_south: Int) {
  planner.move_grid(Point {
    x: from.x + steps_east * grid_step,
    y: from.y + steps_south * grid_step,
  })
}
