// The page's state: the plan, and what follows from it.
import widgets/toasts
import ./carrow
import ./following
import ./ground { Point }
import ./link
import ./numbering { SheetId }
import ./placing { Refusal }
import ./plan { Placement, Plan, opening }
import ./selection
import ./series { Series, Sheet }
import ./settings
import ./sheet_design { Orientation, Scale, SheetDesign, first_scale }
import ./staircase
import ./words

// What a move starts from, and what calling it off goes back to.
pub data Arrangement { placement: Placement, anchor: Point, selected: Sheet? }

pub var current = link.read_plan(Window.address())

// How often Undo, Start over and Best fit have been used. Each use ends any drag, whose next move
// would otherwise take back what it did.
pub var resets = 0

pub live park = carrow.survey()
pub live is_changed = @current != opening
pub live design = @current.design
pub live terms = @current.terms
pub live placement = @current.placement

pub live anchor = @placement.anchor(@park, @design)
pub live series = Series(@park, @design, @anchor, @terms, placed: @placement.placed())

pub live arrangement = Arrangement {
  placement: @placement,
  anchor: @anchor,
  selected: selection.sheet,
}

// A staircase has every scale, so leaving the chosen one out saves searching again when it changes.
live unscaled = SheetDesign { ..@design, scale: first_scale }
pub live fitted_steps = staircase.of(@park, @unscaled, :fitted)

pub live steps = if @placement == :fitted {
  @fitted_steps
} else {
  staircase.of(@park, @unscaled, @placement)
}

// The staircase is worked out apart from the series, and the two have to agree after every event.
tested claim any step in @steps {
  step.has(@design.scale) and step.sheets == @series.sheets.size
}

pub fn set_plan(changed: Plan) { @current = changed }

pub fn start_over() {
  offer_undo("Back to the opening plan.", @current)
  reset_to(opening)
}

action offer_undo(notice: Text, before: Plan) {
  overlap if running

  if await toasts.show_with_button(notice, "Undo") { reset_to(before) }
}

fn reset_to(to: Plan) {
  @current = to
  @resets += 1
  selection.select(none)
}

// Turning the fit off leaves the grid where it is.
pub fn set_fitted(is_fitted: Bool) {
  if is_fitted {
    offer_undo(words.refitted(@placement.placed().size), @current)
  }

  @resets += 1
  chosen: Placement = if is_fitted { :fitted } else { :by_hand(@anchor, @placement.placed()) }
  settings.change_to(Plan { ..@current, placement: chosen })
}

pub fn move_grid(from: Arrangement, east: Int, south: Int) {
  moved = plan.recentre(from.anchor.moved(east, south), @park.bounds().centre(), @design)
  @current.placement = :by_hand(moved, from.placement.placed())
  selection.select(from.selected.map(sheet => following.after_move(sheet.id, east, south)))
}

// A drag that comes back to where it began places nothing.
pub fn move_sheet(from: Arrangement, east: Int, south: Int) {
  sheet = from.selected else return
  if east == 0 and south == 0 { return go_back(from) }
  place(from, sheet.id, sheet.frame.centre().moved(east, south), sheet.orientation())
}

pub fn turn_sheet() {
  sheet = selection.sheet else return
  place(@arrangement, sheet.id, sheet.frame.centre(), sheet.orientation().turned())
}

// This turns Best fit off, and leaves the grid where it is.
fn place(from: Arrangement, id: SheetId, centre: Point, orientation: Orientation) {
  before = from.placement.placed()
  at = if id is :placed(known) { known } else { before.size }
  placed = placing.put(before, at, centre, orientation) catch refusal {
    go_back(from)
    explain(refusal)
    return
  }

  @current.placement = :by_hand(from.anchor, placed)
  selection.select(:placed(at))
}

// A held key or a drag is refused many times a second, and one notice at a time is enough.
action explain(refusal: Refusal) {
  skip if running for refusal

  _ = await toasts.show_with_button(words.refusal(refusal), "OK", kind: :warning, duration: 5s)
}

pub fn release_sheet() {
  some(:placed(at)) = selection.id else return
  @current.placement = :by_hand(@anchor, placing.release(@placement.placed(), at))
  selection.select(none)
}

pub fn go_back(to: Arrangement) {
  @current.placement = to.placement
  selection.select(to.selected?.id)
}
