// Everything that the owner chooses. All that the page shows is worked out from one of these.
import ./budget { Terms }
import ./ground { Point }
import ./sheet_design { SheetDesign }

pub data Plan { design: SheetDesign, terms: Terms, anchor: Point }

// A likely first try, which leaves two slivers to get rid of.
pub const opening = Plan {
  design: SheetDesign {
    scale: 25_000,
    paper: :a1,
    orientation: :landscape,
    margin: 20,
    overlap: 1000,
  },
  terms: Terms { run: 1500, price: 750, making_cost: 320_000, print_rate: 300 },
  anchor: Point { x: 25_000, y: 18_000 },
}
