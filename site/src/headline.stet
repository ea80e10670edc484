// The plan's outcome, in two sentences.
import ./budget { Budget }
import ./planner
import ./words

pub view Headline() {
  budget = planner.series.budget
  slivers = planner.series.slivers().size

  <p class="headline" role="status">
    <span id="count">
      "At {words.scale(planner.design.scale)} the park takes " <b>{words.sheets(budget.sheets)}</b>
      if slivers > 0 {
        ", including " <b class="loss">{slivers.with_noun("sliver", "slivers")}</b>
      }
      "."
    </span>
    " "
    <span id="verdict"><Verdict budget={budget}/></span>
  </p>
}

view Verdict(budget: Budget) {
  match budget.break_even() {
    :after(copies) => {
      "The series breaks even at " <b>{words.copies(copies)}</b> "."
    }
    :run_too_short(_) => {
      "The print run is " <b class="loss">"too short to break even"</b> "."
    }
    :price_too_low(_, _) | :no_price_pays => {
      "The price is " <b class="loss">"too low to break even"</b> "."
    }
    :never_at_this_price => { "The series " <b class="loss">"never breaks even"</b> "." }
  }
}
