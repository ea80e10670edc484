// Everything that the owner chooses. All that the page shows is worked out from one of these.
import ./budget { Terms }
import ./fit
import ./ground { Point }
import ./park { Park }
import ./placing { PlacedSheets }
import ./sheet_design { SheetDesign }

// The grid either stays anchored where the owner left it, or is fitted afresh after each change.
// Best fit means the grid alone, so it has no placed sheets.
pub type Layout = by_hand(anchor: Point, placed: PlacedSheets) | fitted

pub fn Layout.anchor(self, park: Park, design: SheetDesign) -> Point {
  match self {
    :by_hand(point, _) => point
    :fitted => fit.best_anchor(park, design)
  }
}

pub fn Layout.placed(self) -> PlacedSheets {
  match self {
    :by_hand(_, sheets) => sheets
    :fitted => []
  }
}

pub data Plan { design: SheetDesign, terms: Terms, layout: Layout }

pub const opening_anchor = Point { x: 25_000, y: 18_000 }

// A likely first try, which leaves two slivers to get rid of.
pub const opening = Plan {
  design: SheetDesign {
    scale: 25_000,
    paper: :a1,
    orientation: :landscape,
    margin: 20,
    overlap: 1000,
  },
  terms: Terms { run: 1500, price: 750, discount: 0, making_cost: 320_000, print_rate: 300 },
  layout: :by_hand(opening_anchor, []),
}

// The same grid, anchored on its sheet that's nearest to `centre`. A change of
// scale spreads the sheets out from the anchor, so a distant one would sweep them across the park.
pub fn recentre(anchor: Point, centre: Point, design: SheetDesign) -> Point {
  // The anchor moves by whole sheets, so no sheet moves at all.
  spec across = design.ground_size().width - design.overlap
  spec down = design.ground_size().height - design.overlap
  claim (result.x - anchor.x).floor_mod(across) == 0 and (result.y - anchor.y).floor_mod(down) == 0
  claim 2 * (result.x - centre.x).abs() <= across and 2 * (result.y - centre.y).abs() <= down

  // Of two rows that are as near, it's the northern.
  claim 2 * (result.y - centre.y) < down

  pitch = design.pitch()
  Point {
    x: nearest(anchor.x, centre.x, pitch.width),
    y: nearest(anchor.y, centre.y, pitch.height),
  }
}

fn nearest(position: Int, centre: Int, pitch: Int) -> Int {
  lowest = centre - pitch / 2
  lowest + (position - lowest).floor_mod(pitch)
}

expect nearest(25_049, 27_000, 19_025) == 25_049
expect nearest(25_000 + 4 * 19_025, 27_000, 19_025) == 25_000
expect nearest(25_000 - 4 * 19_025, 27_000, 19_025) == 25_000
