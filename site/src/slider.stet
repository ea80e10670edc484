import browser
import ./numbering { SheetId }
import ./selection

// How far a press on a slider has got. The browser sets a slider as soon as a finger lands, before
// it knows whether that's to scroll. So that amount is kept back, and used only for a tap.
type Press =
  | idle
  | pressed
  | touched(tapped: Int?)
  | sliding(from: Int, selected: SheetId?)  // These are what calling it off goes back to.
  | ended                                   // The rest of this press sets nothing.

// Each slider's press, by its label.
var presses = Map<Text, Press>()

// Ends the press on every slider, and leaves the plan as it is.
pub fn let_go() {
  for _, edit press in @presses {
    if press != :idle { press = :ended }
  }
}

// A slider under its name and its `reading`, which is its amount in words. A phone has no room for
// the `unit`.
pub view Slider(label: Str, reading: Str, amount: Int, unit: Str = "", on.slide: Int, ...input) {
  live press = @presses.get(label) else Press.idle

  fn set_press(to: Press) { @presses[label] = to }

  fn slide(to: Int) {
    match @press {
      :idle | :pressed | :sliding(_, _) => on.slide(to)
      :touched(_) => set_press(:touched(to))
      :ended => {}
    }
  }

  fn lift() {
    if @press is :touched(some(tapped)) { on.slide(tapped) }
    set_press(:idle)
  }

  // The browser has taken the finger, as it does to scroll. On a slant it may have slid first, and
  // it goes on sliding until the touch ends.
  fn call_off() {
    if @press is :idle | :pressed { return }
    if @press is :sliding(from, selected) {
      on.slide(from)
      selection.select(selected)
    }

    set_press(:ended)
  }

  // Handlers in the markup aren't passive, and would keep a slanting swipe from scrolling.
  fn watch_touches(element: HTMLElement) {
    element.on_touchstart(_ => land(), passive: true)
    element.on_touchmove(_ => begin_sliding(), passive: true)
  }

  // A finger that joins a scroll has had no `pointerdown`.
  fn land() {
    set_press(if @press == :pressed { :touched(none) } else { :ended })
  }

  fn begin_sliding() {
    if @press is :touched(_) { set_press(:sliding(amount, selection.sheet?.id)) }
  }

  <div class="control">
    <div class="heading" aria-hidden="true">
      {label} <b>{reading} <span class="wide-only">" {unit}"</span></b>
    </div>
    <input
      type="range"
      aria-label={label}
      aria-valuetext="{reading} {unit}"
      value={amount}
      on.input={slide(value)}
      on.mount={watch_touches(element)}
      on.pointerdown={set_press(:pressed)}
      on.pointerup={lift()}
      on.pointercancel={call_off()}
      // The mouse can't leave during a drag, so it's been released, even if that wasn't heard.
      on.pointerleave={if not event.touch and not event.pen { set_press(:idle) }}
      on.touchend={set_press(:idle)}
      on.touchcancel={set_press(:idle)}
      ...
    />
  </div>
}
