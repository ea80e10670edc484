// The third chart. Each sheet's cost is a band, and the takings climb through them as copies sell.
import ./budget { highest_price, longest_run }
import ./grid_lines { Level, Tick }
import ./planner
import ./plot { Axis }
import ./pointing
import ./series { Sheet }
import ./words

live budget = planner.series.budget
live sold_out_takings = @budget.takings(@budget.copies_printed())

// Large takings run off the top, so that they don't squash the bands.
live money_axis =
  Axis(@sold_out_takings.clamp(@budget.outlay() * 5 / 4, @budget.outlay() * 3 / 2), 7)

// The chart ends with the last copy that's printed.
live copies_axis = Axis { ..Axis(@budget.copies_printed(), 7), end: @budget.copies_printed() }

pub view BreakEvenChart() {
  <figure class="chart" id="break-even">
    <figcaption>
      <h2>"Copies to break even"</h2>
      <p id="explanation">{explanation()}</p>
    </figcaption>
    <svg
      viewBox="0 0 {plot.width} {plot.height}"
      role="img"
      aria-label="Takings and outlay against copies sold"
    >
      for pence in @money_axis.ticks() {
        <Level y={@money_axis.y(pence)} label={words.short_money(pence)}/>
      }
      for copies in @copies_axis.ticks() {
        <Tick x={@copies_axis.x(copies)} label={copies.with_commas()}/>
      }
      for below, sheet in planner.series.sheets.sorted_by(sheet => sheet.is_sliver) {
        <Band sheet={sheet} below={below}/>
      }
      <Outlay/>
      <Takings/>
      if @budget.break_even() is :after(copies) {
        <Crossing copies={copies}/>
      } else {
        <Shortfall/>
      }
    </svg>
    <ul class="legend">
      <li>
        <i class="swatch"></i>"One sheet, made and printed: {words.money(@budget.sheet_cost())}"
      </li>
      <li><i class="swatch line"></i>"Takings, as copies sell"</li>
    </ul>
  </figure>
}

fn explanation() -> Text {
  printed = @budget.copies_printed().with_commas()
  match @budget.break_even() {
    :after(copies) => {
      each_sheet = copies.ceil_div(@budget.sheets).with_commas()
      "Sell {copies.with_commas()} of the {printed} printed, or about {each_sheet} of each sheet."
    }
    :run_too_short(run) => {
      "Selling all {printed} isn't enough. This price needs a run of {run.with_commas()} a sheet."
    }
    :price_too_low(price, run) => {
      "No run up to {longest_run.with_commas()} pays at this price. "
        + "It takes {words.money(price)}, with a run of {run.with_commas()} a sheet."
    }
    :no_price_pays => {
      "No price up to {words.money(highest_price)} pays at this discount, "
        + "even with a run of {longest_run.with_commas()} a sheet."
    }
    :never_at_this_price => {
      (price, cost) = (words.money(@budget.terms.price), words.money(@budget.copy_cost))
      if @budget.terms.discount == 0 {
        "It never breaks even: a copy sells for {price} and costs {cost} to print."
      } else {
        "It never breaks even: a copy sells for {price}, "
          + "the press gets {words.money(@budget.net_price())}, and it costs {cost} to print."
      }
    }
  }
}

view Band(sheet: Sheet, below: Int) {
  foot = @money_axis.y(below * @budget.sheet_cost())
  head = @money_axis.y((below + 1) * @budget.sheet_cost())

  <rect
    class="band"
    class.sliver={sheet.is_sliver}
    class.pointed={pointing.number == sheet.number}
    on.pointerover={pointing.point_at(sheet.number)}
    data-sheet={sheet.number}
    x={plot.left}
    y={head}
    width={plot.right - plot.left}
    height={foot - head}
  />
}

view Outlay() {
  y = @money_axis.y(@budget.outlay())

  <g class="outlay">
    <line x1={plot.left} x2={plot.right} y1={y} y2={y}/>
    <text class="halo" x={plot.left + 2.0} y={y - 7.0}>
      "Outlay {words.money(@budget.outlay())}"
    </text>
  </g>
}

view Takings() {
  copies = min(@budget.copies_printed(), @money_axis.end / @budget.net_price())

  <line
    class="takings"
    x1={plot.left}
    y1={plot.bottom}
    x2={@copies_axis.x(copies)}
    y2={@money_axis.y(@budget.takings(copies))}
  />
}

view Crossing(copies: Int) {
  (x, y) = (@copies_axis.x(copies), @money_axis.y(@budget.outlay()))
  is_near_end = x > plot.right - 130.0

  <g class="crossing">
    <line x1={x} x2={x} y1={y} y2={plot.bottom}/>
    <circle cx={x} cy={y} r="4"/>
    <text
      class="halo"
      x={if is_near_end { x - 6.0 } else { x + 6.0 }}
      y={plot.bottom - 7.0}
      text-anchor={if is_near_end { "end" } else { "start" }}
    >
      {words.copies(copies)}
    </text>
  </g>
}

view Shortfall() {
  (x, y) = (plot.right, @money_axis.y(@budget.outlay()))
  reached = @money_axis.y(@sold_out_takings)

  <g class="shortfall">
    <line x1={x} x2={x} y1={y} y2={reached}/>
    <circle cx={x} cy={reached} r="3.5"/>
    <text class="halo" x={x} y={y - 7.0}>
      "Sold out, and {words.money(-@budget.profit_if_sold_out())} short"
    </text>
  </g>
}
