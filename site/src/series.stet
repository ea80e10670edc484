// A series is the one list of sheets that the page draws, counts and costs.
import ./budget { Budget, Terms }
import ./grid
import ./ground { Point, Rect }
import ./park { Park }
import ./sheet_design { SheetDesign }

// A sheet is a sliver if the park fills less than this much of its map.
pub const sliver_percent = 10

// The areas are in square metres. `own_area` is the park that no other sheet shows.
pub data Sheet { key number: Int, frame: Rect, park_area: Int, own_area: Int }

pub fn Sheet.is_sliver(self) -> Bool { @park_area * 100 < @frame.area() * sliver_percent }

pub type Series { pub readonly sheets: List<Sheet>, pub readonly budget: Budget }
  claim @budget.sheets == @sheets.size
  claim every at, sheet in @sheets { sheet.number == at + 1 }

pub fn Series.new(park: Park, design: SheetDesign, anchor: Point, terms: Terms) -> Series {
  // No walker can stand in the park and be off every map.
  claim every x: Int, y: Int {
    if park.has(x, y) {
      any sheet in result.sheets { sheet.frame.has(x, y) }
    }
  }

  // The owner never pays for a sheet that the park could do without, or for the same one twice.
  claim every sheet in result.sheets {
    any x: Int, y: Int {
      park.has(x, y)
        and every other in result.sheets { other.frame.has(x, y) == (other.number == sheet.number) }
    }
  }

  claim every sheet in result.sheets { grid.has_size(sheet.frame, design) }
  claim result.sheets.map(sheet => sheet.frame) == grid.lay_out(park, design, anchor)
  claim result.budget.terms == terms and result.budget.is_printed_on(design.paper)

  frames = grid.lay_out(park, design, anchor)
  var sheets = List<Sheet>()
  for at, frame in frames {
    own_area = frame.without(frames.filter(it => it != frame)).sum(piece => park.area_in(piece))
    sheets.push(Sheet { number: at + 1, frame, park_area: park.area_in(frame), own_area })
  }

  prove every i, a in frames {
    every j, b in frames { (a == b) == (i == j) }
  }

  prove sheets.size == frames.size
  prove every at, sheet in sheets { sheet.number == at + 1 and sheet.frame == frames[at] }
  prove every sheet in sheets {
    grid.is_needed(sheet.frame, frames, park) and frames.has(sheet.frame)
  }

  prove every a in sheets {
    every b in sheets { (a.frame == b.frame) == (a.number == b.number) }
  }

  Series { budget: Budget(sheets.size, design.paper, terms), sheets }
}

pub fn Series.slivers(self) -> List<Sheet> { @sheets.filter(sheet => sheet.is_sliver()) }
