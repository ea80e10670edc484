// The page's state: the plan, and what follows from it.
import widgets/toasts
import ./carrow
import ./link
import ./plan { Placement, Plan, opening }
import ./selection
import ./series { Series }
import ./settings
import ./sheet_design { SheetDesign, first_scale }
import ./staircase
import ./words

pub var current = link.read_plan(Window.address())

// How often Undo, Start over and Best fit have been used. Each use ends any drag, whose next move
// would otherwise take back what it did.
pub var resets = 0

pub live park = carrow.survey()
pub live is_changed = @current != opening
pub live design = @current.design
pub live terms = @current.terms
pub live placement = @current.placement

pub live anchor = @placement.anchor(@park, @design)
pub live series = Series(@park, @design, @anchor, @terms, placed: @placement.placed())

// A staircase has every scale, so leaving the chosen one out saves searching again when it changes.
live unscaled = SheetDesign { ..@design, scale: first_scale }
pub live fitted_steps = staircase.of(@park, @unscaled, :fitted)

pub live steps = if @placement == :fitted {
  @fitted_steps
} else {
  staircase.of(@park, @unscaled, @placement)
}

// The staircase is worked out apart from the series, and the two have to agree after every event.
tested claim any step in @steps {
  step.has(@design.scale) and step.sheets == @series.sheets.size
}

pub fn set_plan(changed: Plan) { @current = changed }

pub fn set_placement(changed: Placement) { @current.placement = changed }

pub fn start_over() {
  offer_undo("Back to the opening plan.", @current)
  reset_to(opening)
}

action offer_undo(notice: Text, before: Plan) {
  overlap if running

  if await toasts.show_with_button(notice, "Undo") { reset_to(before) }
}

fn reset_to(to: Plan) {
  @current = to
  @resets += 1
  selection.select(none)
}

// Turning the fit off leaves the grid where it is.
pub fn set_fitted(is_fitted: Bool) {
  if is_fitted {
    offer_undo(words.refitted(@placement.placed().size), @current)
  }

  @resets += 1
  chosen: Placement = if is_fitted { :fitted } else { :by_hand(@anchor, @placement.placed()) }
  settings.change_to(Plan { ..@current, placement: chosen })
}
