// Which sheet is selected.
import ./numbering { SheetId }
import ./planner
import ./series { Sheet }

pub var id: SheetId? = none

pub live sheet: Sheet? = planner.series.sheets.first_where(it => it.id == @id)

// A selection ends with its sheet, so it can't come back on another.
tested claim @sheet?.id == @id

// This ends the selection if the series has no such sheet.
pub fn select(wanted: SheetId?) {
  @id = wanted
  if @sheet is none { @id = none }
}

// For a button outside the index. The index takes the focus, so that the arrow keys work.
pub fn pick(wanted: SheetId?) {
  select(wanted)
  Window.focus("index")
}
