// A plan as an address, so that it outlasts a reload and can be sent to someone.
import web
import ./budget { MakingCost, Price, PrintRate, PrintRun, Terms }
import ./ground { Point }
import ./plan { Placement, Plan, opening }
import ./sheet_design { Margin, Orientation, Overlap, Paper, Scale, SheetDesign }

// The page keeps the anchor within half a sheet of the park's centre, which is well inside this.
type Position = Int where -100_000 <= it <= 100_000

pub fn to_plan(plan: Plan) -> Text {
  Plan { design, terms, placement } = plan
  grid = match placement {
    :by_hand(anchor) => "x={anchor.x}&y={anchor.y}"
    :fitted => "grid=fitted"
  }

  "?scale={design.scale}&paper={design.paper.name}&orientation={design.orientation.name}"
    + "&margin={design.margin}&overlap={design.overlap}&run={terms.run}&price={terms.price}"
    + "&making={terms.making_cost}&rate={terms.print_rate}&{grid}"
}

// Whatever is missing, or is something that the controls don't offer, is as in the opening plan.
pub fn read_plan(address: Str) -> Plan {
  query = Query { values: Map.of(web.query_pairs(address), pair => pair) }
  Plan { design: query.design(), terms: query.terms(), placement: query.placement() }
}

type Query { values: Map<Text, Text> }

fn Query.design(self) -> SheetDesign {
  usual = opening.design
  SheetDesign {
    scale: Scale.of(@number("scale")) else usual.scale,
    paper: Paper.from_name(@text("paper")) else usual.paper,
    orientation: Orientation.from_name(@text("orientation")) else usual.orientation,
    margin: Margin.of(@number("margin")) else usual.margin,
    overlap: Overlap.of(@number("overlap")) else usual.overlap,
  }
}

fn Query.terms(self) -> Terms {
  usual = opening.terms
  Terms {
    run: PrintRun.of(@number("run")) else usual.run,
    price: Price.of(@number("price")) else usual.price,
    making_cost: MakingCost.of(@number("making")) else usual.making_cost,
    print_rate: PrintRate.of(@number("rate")) else usual.print_rate,
  }
}

fn Query.placement(self) -> Placement {
  if @text("grid") == "fitted" { return :fitted }
  x = Position.of(@number("x")) else return opening.placement
  y = Position.of(@number("y")) else return opening.placement
  :by_hand(Point { x, y })
}

fn Query.text(self, name: Str) -> Text { @values.get(name) else "" }

// What isn't a number is given as one that's outside every range.
fn Query.number(self, name: Str) -> Int { @text(name).to_int() else Int.min_value() }
