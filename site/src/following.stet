// Finds a sheet again after the grid has changed. A placed sheet's id doesn't depend on the grid.
import ./ground { Point }
import ./numbering { SheetId }
import ./plan
import ./sheet_design { SheetDesign }

pub data Grid { anchor: Point, design: SheetDesign }

pub fn after_move(id: SheetId, east: Int, south: Int) -> SheetId {
  :on_grid(centre) = id else return id
  :on_grid(centre.moved(east, south))
}

// The sheet stays as many columns and rows from the old anchor. If the grid has been fitted afresh,
// it then goes to the nearest sheet of that.
pub fn after_change(id: SheetId, from: Grid, to: Grid) -> SheetId {
  :on_grid(centre) = id else return id
  (before, after) = (from.design.pitch(), to.design.pitch())
  column = (centre.x - from.anchor.x) / before.width
  row = (centre.y - from.anchor.y) / before.height
  carried = from.anchor.moved(column * after.width, row * after.height)
  :on_grid(plan.recentre(to.anchor, carried, to.design))
}
