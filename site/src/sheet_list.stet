// A table of the sheets.
import fields
import extra/data_table { TableRow, column }
import ./carrow
import ./planner
import ./pointing
import ./selection
import ./series { Sheet }
import ./words

pub data Entry { sheet: Sheet, near: Text }
pub Entry is fields.Fields

live entries = planner.series.sheets.map(sheet => {
  Entry { sheet, near: carrow.nearest_place(sheet.frame.centre()) }
})

pub view SheetList() {
  live columns = [
    column("sheet.number", "Sheet"),
    column("near", "Near"),
    column("sheet.park_area", "Park on it"),
    column("sheet.own_area", "On no other"),
    column("cost", "Cost", numeric: true, has_data: false),
  ]
  live table = data_table.table(
    @entries,
    entry => "{entry.sheet.number}",
    @columns,
    default_sort: "sheet.number",
    is_paged: false,
  )

  <section id="sheet-list">
    <h2>"Sheet by sheet"</h2>
    <p>"A sliver costs as much to make and print as a full sheet."</p>
    <data_table.Table table={@table} label="Sheets" cards={false} class="sheets">
      view row(index, row) {
        <TableRow
          table={@table}
          index={index}
          row={row}
          cell={Cell}
          class.pointed={pointing.number == row.record.sheet.number}
          class.picked={selection.sheet?.id == row.record.sheet.id}
          on.pointerover={pointing.point_at(row.record.sheet.number)}
        />
      }
    </data_table.Table>
  </section>
}

view Cell(entry: Entry, field: Text) {
  sheet = entry.sheet

  match field {
    "sheet.number" => <Number sheet={sheet}/>
    "near" => {
      {entry.near}
      if sheet.is_placed() { <em class="placed">" placed"</em> }
      if sheet.is_sliver { <em class="loss">" sliver"</em> }
    }
    "sheet.park_area" => <Share sheet={sheet}/>
    "sheet.own_area" => <span class.loss={sheet.is_sliver}>{words.area(sheet.own_area)}</span>
    else => { {words.money(planner.series.budget.sheet_cost())} }
  }
}

view Number(sheet: Sheet) {
  <button
    class="plain pick"
    class.square={sheet.is_placed()}
    aria-label="Select sheet {sheet.number}"
    aria-pressed={selection.sheet?.id == sheet.id}
    on.click={selection.pick(sheet.id)}
  >
    "{sheet.number}"
  </button>
}

view Share(sheet: Sheet) {
  <span>
    {words.percent(sheet.park_area, sheet.frame.area())}
    <span class="gauge">
      <i
        class.bare={sheet.park_area == 0}
        style.width="{sheet.park_area * 100 / sheet.frame.area()}%"
      ></i>
    </span>
  </span>
}
