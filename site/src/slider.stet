import browser
import ./numbering { SheetId }
import ./planner

// How far a press on a slider has got. The browser sets a slider as soon as a finger lands, before
// it knows whether that's to scroll. So a finger's first amount waits for it to lift or slide.
type Press =
  | idle
  | held_by_mouse
  | touched
  | waiting(amount: Int)
  | sliding(from: Int, selected: SheetId?)  // These are what calling it off goes back to.
  | ended                                   // The rest of this press sets nothing.

// A slider under its name and its `reading`, which is its amount in words. A phone has no room for
// the `unit`.
pub view Slider(label: Str, reading: Str, amount: Int, unit: Str = "", on.slide: Int, ...input) {
  var press = Press.idle

  task end_at_reset {
    restart on planner.resets

    if @press != :idle { @press = :ended }
  }

  fn slide(to: Int) {
    match @press {
      :idle | :held_by_mouse | :sliding(_, _) => on.slide(to)
      :touched => @press = :waiting(to)
      :waiting(_) => {
        @press = :sliding(amount, planner.selected?.id)
        on.slide(to)
      }
      :ended => {}
    }
  }

  fn lift() {
    if @press is :waiting(tapped) { on.slide(tapped) }
    @press = :idle
  }

  // The browser has taken the finger, as it does to scroll. On a slant it may have slid first, and
  // it goes on sliding until the touch ends.
  fn call_off() {
    if @press is :idle | :held_by_mouse { return }
    if @press is :sliding(from, selected) {
      on.slide(from)
      planner.select(selected)
    }

    @press = :ended
  }

  // A finger that joins a scroll has no pointer events. An `on.touchstart` would hear it too, but
  // isn't passive, and so would let the slider keep a slanting swipe from scrolling.
  fn watch_for_joining(element: HTMLElement) {
    element.on_touchstart(_ => if @press == :idle { @press = :ended }, passive: true)
  }

  <div class="control">
    <div class="heading" aria-hidden="true">
      {label} <b>{reading} <span class="wide-only">" {unit}"</span></b>
    </div>
    <input
      type="range"
      aria-label={label}
      aria-valuetext="{reading} {unit}"
      value={amount}
      on.input={slide(value)}
      on.mount={watch_for_joining(element)}
      on.pointerdown={@press = if event.touch or event.pen { :touched } else { :held_by_mouse }}
      on.pointerup={lift()}
      on.pointercancel={call_off()}
      // The mouse can't leave during a drag, so it's been released, even if that wasn't heard.
      on.pointerleave={if not event.touch and not event.pen { @press = :idle }}
      on.touchend={@press = :idle}
      on.touchcancel={@press = :idle}
      ...
    />
  </div>
}
