// The number of sheets at every scale.
import ./budget { Terms }
import ./grid
import ./park { Park }
import ./placing
import ./plan { Layout, Plan }
import ./series { Series }
import ./sheet_design { Scale, SheetDesign, first_scale, last_scale, scale_step }

// A run of scales that all take the same number of sheets. `first` is its most detailed.
pub data Step { key first: Scale, last: Scale, sheets: Int }

pub fn Step.has(self, scale: Int) -> Bool { @first <= scale <= @last }

pub fn of(park: Park, design: SheetDesign, layout: Layout) -> List<Step> {
  claim runs_to(result, last_scale)
  claim every step in result {
    every scale: Scale {
      if step.has(scale) {
        step.sheets == sheet_count(park, SheetDesign { ..design, scale }, layout)
      }
    }
  }

  var steps = List<Step>()
  for scale in first_scale..=last_scale by scale_step {
    invariant if scale == first_scale {
      steps.is_empty()
    } else {
      runs_to(steps, scale - scale_step)
    }

    sheets = sheet_count(park, SheetDesign { ..design, scale }, layout)
    if edit steps.last() is some(step) and step.sheets == sheets {
      step.last = scale
    } else {
      steps.push(Step { first: scale, last: scale, sheets })
    }
  }

  steps
}

fn sheet_count(park: Park, design: SheetDesign, layout: Layout) -> Int {
  placed_frames = placing.frames(layout.placed(), design)
  anchor = layout.anchor(park, design)
  placed_frames.size + grid.lay_out(park, design, anchor, placed_frames: placed_frames).size
}

// Whether the steps go from the first scale to this one with no gap, each at a new height.
spec fn runs_to(steps: [Step], scale: Int) -> Bool {
  steps.size > 0
    and steps[0].first == first_scale
    and steps[steps.size - 1].last == scale
    and (every step in steps { step.first <= step.last })
    and every at in 1..steps.size {
      steps[at].first == steps[at - 1].last + scale_step
        and steps[at].sheets != steps[at - 1].sheets
    }
}

// Whichever scale the staircase was drawn at, picking a step gives a series with just as many
// sheets as the step promised.
pub proof fn keeps_its_promise(park: Park, plan: Plan, drawn_at: Scale, step: Step) {
  (design, layout) = (plan.design, plan.layout)

  require of(park, SheetDesign { ..design, scale: drawn_at }, layout).has(step)
  require step.first <= design.scale <= step.last

  claim if Series(
    park,
    design,
    layout.anchor(park, design),
    plan.terms,
    placed: layout.placed(),
  ) returns series {
    series.sheets.size == step.sheets
  }

  prove step.sheets == sheet_count(park, design, layout)
}

// The nearest step at a smaller scale that has fewer sheets. It may not be the next one, since a
// grid that's anchored by hand can need more sheets as they grow.
pub fn next_saving(steps: [Step], scale: Scale, sheets: Int) -> Step? {
  claim if result is some(step) {
    steps.has(step) and step.first > scale and step.sheets < sheets
  }

  // The owner isn't asked to give up more detail than a saving takes.
  claim every at, step in steps {
    if step.first > scale and step.sheets < sheets {
      any nearest in steps[..at + 1] { result == nearest }
    }
  }

  claim if result is none {
    every step in steps { step.first <= scale or step.sheets >= sheets }
  }

  steps.first_where(step => step.first > scale and step.sheets < sheets)
}

// The step that's `offset` steps along from the one that has this scale.
pub fn neighbour(steps: [Step], scale: Scale, offset: Int) -> Step? {
  at = try steps.find_where(step => step.has(scale))
  steps.get(at + offset)
}
