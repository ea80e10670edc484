// The plan that's on the page, and what's worked out from it.
import ./carrow
import ./link
import ./plan { Layout, Plan, opening }
import ./series { Series }
import ./sheet_design { SheetDesign, first_scale }
import ./staircase

pub var current = link.read_plan(Window.address())

pub live park = carrow.survey()
pub live is_changed = @current != opening
pub live design = @current.design
pub live terms = @current.terms
pub live layout = @current.layout

pub live anchor = @layout.anchor(@park, @design)
pub live series = Series(@park, @design, @anchor, @terms, placed: @layout.placed())

// A staircase has every scale, so leaving the chosen one out saves searching again when it changes.
live unscaled = SheetDesign { ..@design, scale: first_scale }
pub live fitted_steps = staircase.of(@park, @unscaled, :fitted)

pub live steps = if @layout == :fitted {
  @fitted_steps
} else {
  staircase.of(@park, @unscaled, @layout)
}

// The staircase is worked out apart from the series, and the two have to agree after every event.
tested claim any step in @steps {
  step.has(@design.scale) and step.sheets == @series.sheets.size
}

// These two leave the selection behind, so controls go through settings.stet or moves.stet.
pub fn set_plan(changed: Plan) { @current = changed }

pub fn set_layout(changed: Layout) { @current.layout = changed }
