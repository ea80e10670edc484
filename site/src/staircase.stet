// The number of sheets at every scale.
import ./grid
import ./park { Park }
import ./plan { Placement }
import ./sheet_design { Scale, SheetDesign, first_scale, last_scale, scale_step }

// A run of scales that all take the same number of sheets. `first` is its most detailed.
pub data Step { key first: Scale, last: Scale, sheets: Int }

pub fn Step.has(self, scale: Int) -> Bool { @first <= scale <= @last }

pub fn of(park: Park, design: SheetDesign, placement: Placement) -> List<Step> {
  var steps = List<Step>()
  for scale in first_scale..=last_scale by scale_step {
    scaled = SheetDesign { ..design, scale }
    sheets = grid.lay_out(park, scaled, placement.anchor(park, scaled)).size
    if edit steps.last() is some(step) and step.sheets == sheets {
      step.last = scale
    } else {
      steps.push(Step { first: scale, last: scale, sheets })
    }
  }

  steps
}

// The nearest step at a smaller scale that has fewer sheets. It may not be the next one, since a
// grid that's placed by hand can need more sheets as they grow.
pub fn next_saving(steps: [Step], scale: Scale, sheets: Int) -> Step? {
  claim if result is some(step) {
    steps.has(step) and step.first > scale and step.sheets < sheets
  }

  claim if result is none {
    every step in steps { step.first <= scale or step.sheets >= sheets }
  }

  steps.first_where(step => step.first > scale and step.sheets < sheets)
}

// The step that's `offset` places along from the one that has this scale.
pub fn neighbour(steps: [Step], scale: Scale, offset: Int) -> Step? {
  at = try steps.find_where(step => step.has(scale))
  steps.get(at + offset)
}
