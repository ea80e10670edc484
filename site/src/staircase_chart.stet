// The second chart: the number of sheets against the scale.
import ./grid_lines { Level, Tick }
import ./planner
import ./plot { Axis }
import ./settings
import ./sheet_design { first_scale, last_scale, scale_step }
import ./staircase { Step }
import ./words

const labelled_scales = [20_000, 25_000, 30_000, 40_000, 50_000, 60_000]

// Each scale has the stretch of the axis that's nearer to it than to the next.
const half_step = scale_step / 2

// There's room above the best fit, so that the axis seldom jumps while the grid is dragged.
live axis = Axis(max(highest(planner.steps), highest(planner.fitted_steps) * 5 / 4), 8)

pub view StaircaseChart() {
  <figure class="chart" id="staircase">
    <figcaption>
      <h2>"Sheets against scale"</h2>
      <p id="saving">"Pick a step. " <Saving/></p>
    </figcaption>
    <svg
      viewBox="0 0 {plot.width} {plot.height}"
      tabindex="0"
      role="listbox"
      aria-label="Steps"
      aria-orientation="horizontal"
      aria-activedescendant="step-{planner.steps.first_where(step => step.has(planner.design.scale))?.first else 0}"
      on.keydown.left={walk(event, -1)}
      on.keydown.right={walk(event, 1)}
    >
      <g aria-hidden="true">
        for count in @axis.ticks() { <Level y={@axis.y(count)} label="{count}"/> }
        for scale in labelled_scales { <Tick x={x_of(scale)} label={words.scale(scale)}/> }
      </g>
      if planner.layout != :fitted { <path class="best" d={path(planner.fitted_steps, @axis)}/> }
      <path class="stairs" d={path(planner.steps, @axis)}/>
      for step in planner.steps { <Tread step={step}/> }
      <Key/>
      <Marker/>
    </svg>
  </figure>
}

fn walk(event: KeyEvent, offset: Int) {
  if event.ctrl or event.alt or event.meta { return }
  event.prevent_default()
  step = staircase.neighbour(planner.steps, planner.design.scale, offset) else return
  settings.set_scale(step.first)
}

view Saving() {
  budget = planner.series.budget

  if staircase.next_saving(planner.steps, planner.design.scale, budget.sheets) is some(step) {
    saved = budget.sheets - step.sheets
    <button class="link" on.click={settings.set_scale(step.first)}>
      "Going to {words.scale(step.first)}"
    </button>
    " saves {words.sheets(saved)} and {words.money(saved * budget.sheet_cost())}."
  } else {
    "No smaller scale here saves a sheet."
  }
}

view Tread(step: Step) {
  (from, to) = (x_of(step.first - half_step), x_of(step.last + half_step))
  y = @axis.y(step.sheets)

  <g
    class="step"
    id="step-{step.first}"
    role="option"
    aria-label={describe(step)}
    aria-selected={step.has(planner.design.scale)}
    data-tip={describe(step)}
    on.click={settings.set_scale(step.first)}
  >
    <rect class="target" x={from} y={plot.top} width={to - from} height={plot.bottom - plot.top}/>
    <rect class="riser" x={from} y={y} width={to - from} height={plot.bottom - y}/>
    <line x1={from} x2={to} y1={y} y2={y}/>
  </g>
}

view Marker() {
  (x, y) = (x_of(planner.design.scale), @axis.y(planner.series.sheets.size))

  <g class="marker" aria-hidden="true">
    <circle cx={x} cy={y} r="4"/>
    <text
      class="halo"
      x={x}
      y={y - 8.0}
      text-anchor={if x > plot.right - 70.0 { "end" } else { "start" }}
    >
      {words.sheets(planner.series.sheets.size)}
    </text>
  </g>
}

view Key() {
  <g class="key" aria-hidden="true" transform="translate({plot.right} {plot.top})">
    <path class="stairs" d="M-22 11H0"/>
    if planner.layout == :fitted {
      <text class="halo" x="-28" y="15">"Best fit at each scale"</text>
    } else {
      <text class="halo" x="-28" y="15">
        if planner.layout.placed().is_empty() {
          "Grid where it is now"
        } else {
          "Placed sheets and the grid"
        }
      </text>
      <path class="best" d="M-22 29H0"/>
      <text class="halo" x="-28" y="33">"Best fit at each scale"</text>
    }
  </g>
}

fn highest(steps: [Step]) -> Int { steps.map(step => step.sheets).max() else 0 }

fn describe(step: Step) -> Text {
  (count, first) = (words.sheets(step.sheets), words.scale(step.first))
  if step.first == step.last { return "{count} at {first}" }
  "{count} from {first} to {words.scale(step.last)}"
}

// The axis is logarithmic, which gives more room to the detailed scales, where steps are short.
fn x_of(scale: Int) -> F64 {
  (low, high) = (F64(first_scale - half_step), F64(last_scale + half_step))
  plot.left + (plot.right - plot.left) * (F64(scale) / low).ln() / (high / low).ln()
}

fn path(steps: [Step], axis: Axis) -> Text {
  treads = steps.map(step => "V{axis.y(step.sheets)} H{x_of(step.last + half_step)}")
  "M{plot.left},{axis.y(steps[0].sheets)} {treads.join(" ")}"
}
