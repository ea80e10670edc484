// The page's state: the plan, and what follows from it.
import router
import widgets/toasts
import ./budget { Terms }
import ./carrow
import ./ground { Point }
import ./link
import ./plan { Placement, opening }
import ./series { Series }
import ./sheet_design { Scale, SheetDesign, first_scale }
import ./staircase

var current = link.read_plan(Window.address())

// The number of the sheet that the pointer is on, which is picked out wherever it's shown.
pub var pointed_sheet: Int? = none

pub live park = carrow.survey()
pub live is_changed = @current != opening
pub live design = @current.design
pub live terms = @current.terms
pub live placement = @current.placement

pub live anchor = @placement.anchor(@park, @design)
pub live series = Series(@park, @design, @anchor, @terms, placed: @placement.placed())

// A staircase has every scale, so leaving the chosen one out saves searching again when it changes.
live unscaled = SheetDesign { ..@design, scale: first_scale }
pub live fitted_steps = staircase.of(@park, @unscaled, :fitted)

pub live steps = if @placement == :fitted {
  @fitted_steps
} else {
  staircase.of(@park, @unscaled, @placement)
}

// The staircase is worked out apart from the series, and the two have to agree after every event.
tested claim any step in @steps {
  step.has(@design.scale) and step.sheets == @series.sheets.size
}

// A reload, or a link that's copied, gives the plan that's on the page.
tested claim link.read_plan(router.url) == @current

task keep_in_address {
  restart on @current, router.url

  // A path that began with two slashes would be read as another site's name.
  var path: Text = Window.address().cut('#').0.cut('?').0
  while path.starts_with("//") { path = path.replace("//", "/") }

  query = if @is_changed { link.to_plan(@current) } else { "" }
  router.replace(Href.on_this_site("{path}{query}") else panic("the path begins with one slash"))
}

pub action start_over() {
  overlap if running

  before = replace(edit @current, opening)
  if await toasts.show_with_button("Back to the opening plan.", "Undo") { @current = before }
}

pub fn point_at(sheet: Int?) { @pointed_sheet = sheet }

pub fn set_design(design: SheetDesign) { @current.design = design }

pub fn set_scale(scale: Scale) { @current.design.scale = scale }

pub fn set_terms(terms: Terms) { @current.terms = terms }

pub fn set_placement(placement: Placement) { @current.placement = placement }

pub fn move_grid(to: Point) {
  set_placement(:by_hand(plan.recentre(to, @park.bounds().centre(), @design), @placement.placed()))
}

// Turning the fit off leaves the grid where it is.
pub fn set_fitted(is_fitted: Bool) {
  set_placement(if is_fitted { :fitted } else { :by_hand(@anchor, @placement.placed()) })
}
