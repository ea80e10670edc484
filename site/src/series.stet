// A series is the one list of sheets that the page draws, counts and costs.
import ./budget { Budget, Discount, Terms }
import ./grid
import ./ground { Point, Rect, is_covered }
import ./numbering { SheetId, Slot }
import ./park { Park }
import ./placing { PlacedSheets }
import ./sheet_design { Orientation, SheetDesign }

// A sheet is a sliver if this many like it would add less than an even share of the park.
const slivers_to_a_share = 10

// `own_ground` is what no other sheet shows, and `own_area` is the park there, which is what the
// sheet adds. The areas are in square metres.
pub data Sheet {
  key number: Int,
  id: SheetId,
  frame: Rect,
  own_ground: List<Rect>,
  park_area: Int,
  own_area: Int,
  is_sliver: Bool,
}

pub fn Sheet.is_placed(self) -> Bool { @id is :placed(_) }

// No paper is square, so the frame's shape says which way up it is.
pub fn Sheet.orientation(self) -> Orientation {
  if @frame.width() > @frame.height() { :landscape } else { :portrait }
}

pub type Series { pub readonly sheets: List<Sheet>, pub readonly budget: Budget, whole_area: Int }
  claim @budget.sheets == @sheets.size
  claim every at, sheet in @sheets { sheet.number == at + 1 }
  // An id stands for one sheet, so none is listed twice.
  claim every i, a in @sheets {
    every j, b in @sheets { (a.id == b.id) == (i == j) }
  }
  // A sliver adds less than a tenth of an even share of the park, with nothing rounded.
  claim every sheet in @sheets {
    sheet.is_sliver == (sheet.own_area * 10 * @sheets.size < @whole_area)
  }

pub fn Series.new(
  park: Park,
  design: SheetDesign,
  anchor: Point,
  terms: Terms,
  placed: PlacedSheets = [],
) -> Series {
  spec filling = grid.lay_out(park, design, anchor, placed_frames: placing.frames(placed, design))

  // No walker can stand in the park and be off every map.
  claim every x: Int, y: Int {
    if park.has(x, y) {
      any sheet in result.sheets { sheet.frame.has(x, y) }
    }
  }

  // The owner never pays for a grid sheet that the park could do without, or for the same one
  // twice.
  claim every sheet in result.sheets {
    sheet.is_placed() or any x: Int, y: Int {
      park.has(x, y)
        and every other in result.sheets { other.frame.has(x, y) == (other.number == sheet.number) }
    }
  }

  // Each placed sheet is there just once, as it was left, and the rest are the grid's.
  claim every at, wanted in placed {
    any sheet in result.sheets {
      sheet.id == :placed(at) and wanted.is_shown_by(sheet.frame, design)
    }
  }

  claim every sheet in result.sheets {
    match sheet.id {
      :placed(at) => 0 <= at < placed.size
      :on_grid(_) => filling.has(sheet.frame) and grid.has_size(sheet.frame, design)
    }
  }

  claim every frame in filling {
    any sheet in result.sheets { sheet.frame == frame and not sheet.is_placed() }
  }

  claim result.sheets.size == placed.size + filling.size

  claim every later, second in result.sheets {
    every first in result.sheets[..later] {
      numbering.comes_before(
        Slot { id: first.id, frame: first.frame },
        Slot { id: second.id, frame: second.frame },
        design,
        anchor,
      )
    }
  }

  claim result.budget.terms == terms and result.budget.is_printed_on(design.paper)

  // What a sheet adds is measured over just the ground that no other sheet shows.
  claim every at, sheet in result.sheets {
    sheet.own_ground == on_no_other(at, result.sheets.map(each_one => each_one.frame))
      and sheet.own_area == sheet.own_ground.sum(piece => park.area_in(piece))
  }

  claim result.whole_area == park.area_in(park.bounds())

  placed_frames = placing.frames(placed, design)
  kept = grid.lay_out(park, design, anchor, placed_frames: placed_frames)
  slots = numbering.in_order(placed_frames, kept, design, anchor)
  whole_area = park.area_in(park.bounds())
  sheets = measure(park, slots, whole_area)

  // Numbering only reorders the sheets, so each of the grid's is still needed.
  prove every sheet in sheets {
    sheet.is_placed() or grid.is_needed(sheet.frame, kept, placed_frames, park)
  }

  Series { budget: Budget(sheets.size, design.paper, terms), sheets, whole_area }
}

fn measure(park: Park, slots: [Slot], whole_area: Int) -> List<Sheet> {
  claim result.size == slots.size
  claim every at, sheet in result {
    sheet.number == at + 1 and sheet.id == slots[at].id and sheet.frame == slots[at].frame
  }

  claim every at, sheet in result {
    sheet.own_ground == on_no_other(at, slots.map(slot => slot.frame))
      and sheet.own_area == sheet.own_ground.sum(piece => park.area_in(piece))
      and sheet.is_sliver == (sheet.own_area * 10 * slots.size < whole_area)
  }

  frames = slots.map(slot => slot.frame)
  var sheets = List<Sheet>()
  for at, frame in frames {
    own_ground = on_no_other(at, frames)
    own_area = own_ground.sum(piece => park.area_in(piece))
    is_sliver = own_area * slivers_to_a_share * frames.size < whole_area
    sheets.push(Sheet {
      number: at + 1,
      id: slots[at].id,
      frame,
      own_ground,
      park_area: park.area_in(frame),
      own_area,
      is_sliver,
    })
  }

  sheets
}

// This goes by a frame's position in the list, since two placed sheets can have the same one.
fn on_no_other(at: Int, frames: [Rect]) -> List<Rect> {
  require 0 <= at < frames.size
  claim every x: Int, y: Int {
    is_covered(result, x, y) == every other, frame in frames { frame.has(x, y) == (other == at) }
  }

  frames[at].without(frames[..at] + frames[at + 1..])
}

pub fn Series.slivers(self) -> List<Sheet> {
  // The owner is never warned of one sheet while another that adds no more goes unmarked.
  claim every sliver in result {
    every sheet in @sheets { sheet.own_area > sliver.own_area or result.has(sheet) }
  }

  @sheets.filter(sheet => sheet.is_sliver)
}

// What a sliver adds less than. It's rounded down to a square metre, so it's only for showing.
pub fn Series.sliver_limit(self) -> Int {
  claim result * 10 * @sheets.size <= @whole_area < (result + 1) * 10 * @sheets.size

  @whole_area.floor_div(slivers_to_a_share * @sheets.size)
}

// Whatever the shops keep, the owner makes the same sheets and pays as much for them.
pub proof fn discount_changes_no_sheet(
  park: Park,
  design: SheetDesign,
  anchor: Point,
  terms: Terms,
  placed: PlacedSheets,
  discount: Discount,
) {
  claim if Series(park, design, anchor, terms, placed: placed) returns before {
    if Series(park, design, anchor, Terms { ..terms, discount }, placed: placed) returns after {
      after.sheets == before.sheets and after.budget.outlay() == before.budget.outlay()
    }
  }
}
