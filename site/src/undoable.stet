// Start over and Best fit, which are the changes that can be undone, and Undo itself.
import widgets/toasts
import ./dragging
import ./plan { Layout, Plan, opening }
import ./planner
import ./selection
import ./settings
import ./slider
import ./words

pub fn start_over() {
  offer_undo("Back to the opening plan.", planner.current)
  reset_to(opening)
}

// Turning the fit off leaves the grid where it is.
pub fn set_fitted(is_fitted: Bool) {
  placed = planner.layout.placed()
  if is_fitted { offer_undo(words.refitted(placed.size), planner.current) }
  layout: Layout = if is_fitted { :fitted } else { :by_hand(planner.anchor, placed) }
  overrule(Plan { ..planner.current, layout })
}

action offer_undo(notice: Text, before: Plan) {
  overlap if running

  if await toasts.show_with_button(notice, "Undo") { reset_to(before) }
}

fn reset_to(to: Plan) {
  selection.select(none)
  overrule(to)
}

// A press may still be under way, and its next move would take back this change. So it ends here.
fn overrule(changed: Plan) {
  dragging.let_go()
  slider.let_go()
  settings.change_to(changed)
}
