// A plan as an address, so that it outlasts a reload and can be sent to someone.
import web
import ./budget { Discount, MakingCost, Price, PrintRate, PrintRun, Terms }
import ./ground { Point }
import ./placing { PlacedSheet, PlacedSheets, Position, most_placed }
import ./plan { Layout, Plan, opening, opening_anchor }
import ./sheet_design { Margin, Orientation, Overlap, Paper, Scale, SheetDesign }

// This is just the query, which is all of an address that a plan has a say in.
pub fn address_of(plan: Plan) -> Text {
  Plan { design, terms, layout } = plan
  grid = match layout {
    :by_hand(anchor, _) => "x={anchor.x}&y={anchor.y}"
    :fitted => "grid=fitted"
  }

  "?scale={design.scale}&paper={design.paper.name}&orientation={design.orientation.name}"
    + "&margin={design.margin}&overlap={design.overlap}&run={terms.run}&price={terms.price}"
    + "&discount={terms.discount}&making={terms.making_cost}&rate={terms.print_rate}&{grid}"
    + layout.placed().map(it => "&sheet={it.x},{it.y},{it.orientation.name}").join("")
}

// Whatever is missing, or is something that the controls don't offer, is as in the opening plan.
pub fn read_plan(address: Str) -> Plan {
  query = Query { pairs: web.query_pairs(address) }
  Plan { design: query.design(), terms: query.terms(), layout: query.layout() }
}

// Whether the address gives a setting or a placed sheet that `read_plan` replaces or skips. This
// goes by the plan that comes out, so it needn't know why.
pub fn is_damaged(address: Str) -> Bool {
  plan = read_plan(address)
  (given, kept) = (web.query_pairs(address), Query { pairs: web.query_pairs(address_of(plan)) })
  given.count(pair => pair.0 == "sheet") > plan.layout.placed().size
    or given.any(((name, value)) => setting_names.has(name) and not kept.has(name, value))
}

// The opening plan's link has every setting but Best fit.
const setting_names: List<Text> =
  web.query_pairs(address_of(opening)).map(pair => pair.0) + ["grid"]

type Query { pairs: List<(Text, Text)> }

fn Query.design(self) -> SheetDesign {
  usual = opening.design
  SheetDesign {
    scale: Scale.of(@number("scale")) else usual.scale,
    paper: Paper.from_name(@text("paper")) else usual.paper,
    orientation: Orientation.from_name(@text("orientation")) else usual.orientation,
    margin: Margin.of(@number("margin")) else usual.margin,
    overlap: Overlap.of(@number("overlap")) else usual.overlap,
  }
}

fn Query.terms(self) -> Terms {
  usual = opening.terms
  Terms {
    run: PrintRun.of(@number("run")) else usual.run,
    price: Price.of(@number("price")) else usual.price,
    discount: Discount.of(@number("discount")) else usual.discount,
    making_cost: MakingCost.of(@number("making")) else usual.making_cost,
    print_rate: PrintRate.of(@number("rate")) else usual.print_rate,
  }
}

fn Query.layout(self) -> Layout {
  if @text("grid") == "fitted" { return :fitted }
  :by_hand(@anchor() else opening_anchor, @placed())
}

// The page keeps the anchor within half a sheet of the park's centre, which is well in range.
fn Query.anchor(self) -> Point? {
  Point { x: try Position.of(@number("x")), y: try Position.of(@number("y")) }
}

fn Query.placed(self) -> PlacedSheets {
  var good = @pairs.filter(pair => pair.0 == "sheet").filter_map(pair => read_sheet(pair.1))
  good.truncate(most_placed)
  good
}

fn read_sheet(entry: Str) -> PlacedSheet? {
  [x, y, way_up] = entry.split(',').list() else return none
  PlacedSheet {
    x: try Position.of(try x.to_int()),
    y: try Position.of(try y.to_int()),
    orientation: try Orientation.from_name(way_up),
  }
}

// A number is the same however it's written.
fn Query.has(self, name: Str, value: Str) -> Bool {
  written = if value.to_int() is some(number) { "{number}" } else { value }
  @pairs.any(pair => pair.0 == name and pair.1 == written)
}

fn Query.text(self, name: Str) -> Text { @pairs.last_where(pair => pair.0 == name)?.1 else "" }

// What isn't a number is given as one that's outside every range.
fn Query.number(self, name: Str) -> Int { @text(name).to_int() else Int.min_value() }
