// Changes the plan's settings, and keeps the selection on its sheet as the grid changes with them.
import ./budget { Terms }
import ./following { Grid }
import ./plan { Plan }
import ./planner
import ./selection
import ./sheet_design { Scale, SheetDesign }

pub fn set_terms(terms: Terms) { planner.set_plan(Plan { ..planner.current, terms }) }

pub fn set_design(design: SheetDesign) { change_to(Plan { ..planner.current, design }) }

pub fn set_scale(scale: Scale) { set_design(SheetDesign { ..planner.design, scale }) }

pub fn change_to(changed: Plan) {
  before = Grid { anchor: planner.anchor, design: planner.design }
  planner.set_plan(changed)
  after = Grid { anchor: planner.anchor, design: planner.design }
  selection.select(selection.id.map(id => following.after_change(id, before, after)))
}
