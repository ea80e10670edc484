// What the page tests share.
import test_tabs { BoundingBox, BrowserTab, css, open_blank_tab }
import ./ground { Point, Rect }

pub fn open_on_phone(address: Str, width: Int = 390) -> BrowserTab {
  tab = open_blank_tab()
  tab.add_touch_screen()
  tab.resize(width, 800)
  tab.visit(address)
  tab
}

pub fn is_inside(box: BoundingBox, outer: BoundingBox) -> Bool {
  box.x >= outer.x
    and box.y >= outer.y
    and box.x + box.width <= outer.x + outer.width
    and box.y + box.height <= outer.y + outer.height
}

pub fn text_of(tab: BrowserTab, selector: Str) -> Text { tab.texts(css(selector)).join(" | ") }

pub fn number_in(tab: BrowserTab, selector: Str, attribute: Str) -> F64 {
  (tab.attribute(css(selector), attribute) else "").to_float() else panic("it isn't a number")
}

// The ground that the index draws for a sheet.
pub fn drawn_frame(tab: BrowserTab, sheet: Int) -> Rect {
  [left, top, width, height] = ["x", "y", "width", "height"].map(name => {
    number_in(tab, ".frame[data-sheet='{sheet}']", name).to_int_clamped()
  }) else panic("there are four")

  Rect { left, top, right: left + width, bottom: top + height }
}

pub fn drawn_frames(tab: BrowserTab) -> List<Rect> {
  List.filled_by(tab.count(css(".frame")), at => drawn_frame(tab, at + 1))
}

// Takes hold of the grid and pulls it, in the drawing's units, without letting go.
pub fn pull(tab: BrowserTab, across: F64, down: F64) {
  tab.point_at("Sheet grid", 300.0, 250.0)
  tab.pointer_down()
  tab.point_at("Sheet grid", 300.0 + across, 250.0 + down)
}

// `pull` begins inside this sheet of the opening plan.
pub const under_pull = 5

// The ground at each corner of a polygon in the index.
pub fn drawn_outline(tab: BrowserTab, selector: Str) -> List<Point> {
  points = tab.attribute(css(selector), "points") else panic("it isn't a polygon")
  points.words().list().map(pair => {
    [x, y] = pair.split(',').list().filter_map(part => part.to_int()) else panic("it isn't a point")
    Point { x, y }
  })
}

// A link's entry for the opening plan's sheet 9, once it's been moved 500 m east to save a sheet.
pub const nine_moved = "sheet=44525,30850,landscape"

// Seven sheets, placed singly, that cover the park.
pub const seven =
  "/?sheet=32600,9900,portrait&sheet=20800,33700,landscape&sheet=45800,31600,landscape"
    + "&sheet=10400,22100,landscape&sheet=18600,9500,landscape&sheet=25600,22200,landscape"
    + "&sheet=41300,19600,portrait"

// A selector for the table's cells under this heading.
pub fn column_under(tab: BrowserTab, heading: Str) -> Text {
  for at in 1..=tab.count(css("th")) {
    if text_of(tab, "th:nth-child({at})") == heading { return "td:nth-child({at})" }
  }

  panic("the table shows no such column")
}

// What the cells under this heading say, from the top down, in the rows that match `rows`.
pub fn cells(tab: BrowserTab, heading: Str, rows: Str = "tr") -> List<Text> {
  tab.texts(css("#sheet-list {rows} > {column_under(tab, heading)}"))
}

// A selector for a sheet's row of the table, however that's sorted.
pub fn sheet_row(sheet: Int) -> Text { "tr:has([aria-label='Select sheet {sheet}'])" }

// What follows this label in the sums, which is any working and then the amount.
pub fn sum_of(tab: BrowserTab, label: Str) -> Text {
  line = tab.texts(css("#accounts dl > div")).first_where(it => it.starts_with("{label} "))
  (line else panic("the sums have no such line"))[label.size + 1..]
}

// The amount that's written above a slider.
pub fn reading_of(tab: BrowserTab, slider: Str) -> Text {
  text_of(tab, ".control:has([aria-label=\"{slider}\"]) b")
}

// The numbers of the sheets that are shown as placed, which the index and the table must agree on.
pub fn placed_numbers(tab: BrowserTab) -> Text {
  numbers = text_of(tab, ".sheet-label:has(rect.badge) .sheet-number")
  expect cells(tab, "Sheet", rows: "tr:has(.placed)").join(" | ") == numbers
  expect tab.count(css(".sheet.placed")) == tab.count(css("rect.badge"))
  numbers
}

pub fn sliver_numbers(tab: BrowserTab) -> Text { text_of(tab, ".sliver .sheet-number") }

// What the table says that a sheet adds.
pub fn added_by(tab: BrowserTab, sheet: Int) -> Text {
  text_of(tab, "{sheet_row(sheet)} > {column_under(tab, "On no other")}")
}

// The number of sheets that are drawn, and the outlay.
pub fn totals(tab: BrowserTab) -> (Int, Text) { (tab.count(css(".frame")), sum_of(tab, "Outlay")) }

// The headline's sheets and its verdict, as in "11 sheets | 9,314 copies".
pub fn outcome(tab: BrowserTab) -> Text { text_of(tab, "#count b:not(.loss), #verdict b") }

// A sheet's number on the index.
pub fn badge(sheet: Int) -> Text { css(":nth-child({sheet} of .sheet-label) .badge") }

// The selected sheet's number, or "". Each place that marks it must agree.
pub fn selected_number(tab: BrowserTab) -> Text {
  number = text_of(tab, ".selected .sheet-number")
  expect text_of(tab, "tr.picked [aria-pressed='true']") == number
  expect tab.count(css(".selected .frame")) == if number.is_empty() { 0 } else { 1 }
  expect text_of(tab, "#selection b")
    == if number.is_empty() { "" } else { "Sheet {number} is selected." }
  number
}

pub const sliders: List<Text> = [
  "Scale",
  "Overlap",
  "Print run",
  "Price",
  "Margin",
  "Making a sheet",
  "Paper and ink",
  "Shops' discount",
]
