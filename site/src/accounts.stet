// The sums behind the break-even, and the costs that they start from.
import ./budget {
  Terms, cheapest_making, dearest_making, deepest_discount, discount_step, finishing_cost,
  highest_rate, lowest_rate, making_step, no_discount, rate_step,
}
import ./planner
import ./settings
import ./slider { Slider }
import ./words { money }

pub view Accounts() {
  <section id="accounts">
    <h2>"The sums"</h2>
    <p>"The whole run is paid for before a copy is sold."</p>
    <Sums/>
    <Slider
      label="Making a sheet"
      reading={money(planner.terms.making_cost)}
      amount={planner.terms.making_cost}
      min={cheapest_making}
      max={dearest_making}
      step={making_step}
      on.slide={settings.set_terms(Terms { ..planner.terms, making_cost: value })}
    />
    <Slider
      label="Paper and ink"
      reading="{money(planner.terms.print_rate)} a square metre"
      amount={planner.terms.print_rate}
      min={lowest_rate}
      max={highest_rate}
      step={rate_step}
      on.slide={settings.set_terms(Terms { ..planner.terms, print_rate: value })}
    />
    <Slider
      label="Shops' discount"
      reading="{planner.terms.discount}%, leaving {money(planner.series.budget.net_price())}"
      unit="a copy"
      amount={planner.terms.discount}
      min={no_discount}
      max={deepest_discount}
      step={discount_step}
      on.slide={settings.set_terms(Terms { ..planner.terms, discount: value })}
    />
    <p>
      "Making is the survey, cartography and plates. "
      "Printing is paper and ink, and {finishing_cost}p to fold and cover each copy. "
      "Price is the cover price, and the shops keep their discount out of it."
    </p>
  </section>
}

view Sums() {
  costs = planner.series.budget
  printed = costs.copies_printed().with_commas()
  slivers = planner.series.slivers().size
  profit = costs.profit_if_sold_out()

  <dl>
    <Sum
      label="Making"
      working="{costs.sheets} × {money(costs.terms.making_cost)}"
      pence={costs.making()}
    />
    <Sum label="Printing" working="{printed} × {money(costs.copy_cost)}" pence={costs.printing()}/>
    <Sum label="Outlay" pence={costs.outlay()} class="total"/>
    <Sum
      label="Of that, on slivers"
      working="{slivers} × {money(costs.sheet_cost())}"
      pence={slivers * costs.sheet_cost()}
      class.loss={slivers > 0}
    />
    <Sum
      label="Takings if all sell"
      working="{printed} × {money(costs.net_price())}"
      pence={costs.takings(costs.copies_printed())}
    />
    <Sum
      label={if profit < 0 { "Loss if all sell" } else { "Profit if all sell" }}
      pence={profit.abs()}
      class="total"
      class.loss={profit < 0}
    />
  </dl>
}

view Sum(label: Str, pence: Int, working: Str = "", ...div) {
  <div ...>
    <dt>"{label} " <small>{working}</small></dt>
    <dd>{money(pence)}</dd>
  </div>
}
