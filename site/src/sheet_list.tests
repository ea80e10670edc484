import test_tabs { BrowserTab, css, open_tab }
import ./helpers { added_by, cells, nine_moved, selected_number, sheet_row, text_of }

with test_tabs

test "each sheet has a row, and the slivers cost as much as the rest" {
  tab = open_tab("/")
  rows = tab.texts(css("#sheet-list tbody tr"))
  expect rows.size == 11 and rows.all(it => it.ends_with("£6,350"))

  // Sheet 5 is all park, and has 18.025 by 11.85 km inside its overlaps.
  expect text_of(tab, sheet_row(5)) == "5 High Carrow 100% 213.6 km² £6,350"
  expect text_of(tab, sheet_row(10)).starts_with("10 Far Howe sliver 1% ")
  expect text_of(tab, sheet_row(11)).starts_with("11 Kelder sliver 4% ")
}

test "a sliver's red figure is what it adds, on a phone too" {
  tab = open_tab("/")
  tab.resize(each(360, 1280), 800)
  expect text_of(tab, "#sheet-list .loss") == "sliver | 0.4 km² | sliver | 7.4 km²"
  expect tab.is_visible("On no other") and not tab.overflows_horizontally(css("html, .sheets"))
}

test "a large sheet that's mostly blank isn't a sliver if it adds plenty" {
  tab = open_tab("/?scale=53500&paper=a0&margin=4&overlap=1600&x=16400&y=4400")
  second = text_of(tab, sheet_row(2))
  expect second.ends_with(" 189.8 km² £8,600") and not second.contains("sliver")
}

test "the emptiest sheets can be brought to the top" {
  tab = open_tab("/")
  tab.click("Park on it")
  expect cells(tab, "Sheet")[..2] == ["10", "11"]
}

test "pointing at a sheet picks it out on the map, in the outlay and in the table" {
  tab = open_tab("/")
  tab.hover(css(each(".frame[data-sheet='10']", ".band[data-sheet='10']")))
  expect tab.attribute(css(".pointed .frame"), "data-sheet") == "10"
  expect tab.attribute(css(".band.pointed"), "data-sheet") == "10"
  expect text_of(tab, "tr.pointed").starts_with("10 ")
  tab.hover(css("td", text: "High Carrow"))
  expect tab.attribute(css(".pointed .frame"), "data-sheet") == "5"
  tab.hover(css("h1"))
  expect tab.count(css(".pointed")) == 0
}

test "a sheet that's all park fills its gauge" {
  tab = open_tab("/")
  full = tab.bounding_box(css("{sheet_row(5)} .gauge i")).width
  expect full == tab.bounding_box(css("{sheet_row(5)} .gauge")).width
  expect tab.bounding_box(css("{sheet_row(11)} .gauge i")).width.is_near(0.04 * full, 0.1)
}

// Nothing in the table is cut off, and neither it nor the page scrolls sideways.
fn expect_whole(tab: BrowserTab) {
  expect not tab.overflows_horizontally(css("html, .sheets, .sheets :is(th, td, th span)"))
}

test "each cost can be read whole, on a phone and on a small laptop" {
  set_time_limit(120s)
  (address, sheets, cost) = each(
    ("/", 11, "£6,350"),
    ("/?paper=a0&rate=500", 6, "£11,600"),
    ("/?scale=20000&paper=a2&run=6000&{nine_moved}", 24, "£11,300"),
  )
  tab = open_tab(address)
  for width in [1024, 320, 390, 1000, 1100, 1180, 1400] {
    tab.resize(width, 800)
    expect_whole(tab)
    expect cells(tab, "Cost") == List<Text>.filled(sheets, cost)
    expect tab.is_visible("Park on it") == (width > 390)
  }
}

// The widest rows have the longest name, both words, the largest cost, or the largest areas.
const widest: List<Text> = [
  "/?scale=20000&paper=a2&margin=40&overlap=3000&run=6000&making=1000000&rate=1000"
    + "&sheet=23200,14800,landscape&sheet=18600,27600,portrait".repeat(10),
  "/?scale=60000&paper=a0&run=6000&making=1000000&rate=1000&sheet=23200,14800,landscape"
    + "&sheet=23200,14900,landscape",
  "/?scale=60000&paper=a0&run=6000&making=1000000&rate=1000&grid=fitted",
]

test "the widest rows are whole at any width, down to the last of them" {
  set_time_limit(5m)
  tab = open_tab(widest[each(0..widest.size)])

  // The table is narrowest on one side or the other of a change in the page's layout.
  for width in [639, 640, 991, 992] + List.filled_by(30, at => 320 + 40 * at) {
    tab.resize(width, 2800)
    for distance in [-9000.0, 9000.0] {
      tab.scroll_by("Sheets", 0.0, distance)
      expect_whole(tab)
    }

    expect tab.is_visible("Select sheet {tab.count(css(".frame"))}")
  }
}

test "in a sorted table, a number selects its own sheet, and the order outlasts a move" {
  set_time_limit(120s)
  tab = open_tab("/")
  tab.click("On no other")
  order = "10 11 7 1 3 9 2 4 6 8 5"
  expect cells(tab, "Sheet").join(" ") == order
  tab.click(css("#sheet-list tbody tr:first-of-type button"))
  expect selected_number(tab) == "10"
  tab.press("left")
  expect tab.address().ends_with("&sheet=62550,30850,landscape")
  expect cells(tab, "Sheet").join(" ") == order and added_by(tab, 9) == "90.3 km²"
}

test "the table has room for a placed sliver on a phone" {
  tab = open_tab("/?sheet=25000,18000,portrait")
  tab.resize(360, 800)
  expect tab.is_visible("Placed singly") and not tab.overflows_horizontally(css("html, .sheets"))
}
