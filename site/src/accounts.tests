import test_tabs { BrowserTab, css, open_tab }
import ./helpers { drawn_frames, nine_moved, reading_of, text_of, totals }

with test_tabs

test "the sums for the opening plan" {
  tab = open_tab("/")
  expect tab.texts(css("#accounts dl > div")) == [
    "Making 11 × £3,200 £35,200",
    "Printing 16,500 × £2.10 £34,650",
    "Outlay £69,850",
    "Of that, on slivers 2 × £6,350 £12,700",
    "Takings if all sell 16,500 × £7.50 £123,750",
    "Profit if all sell £53,900",
  ]
}

test "the costs can be changed, as far as a loss" {
  tab = open_tab("/")
  for slider in ["Making a sheet", "Paper and ink"] { tab.press_in(slider, "home") }
  expect text_of(tab, "#accounts dd") == "£2,200 | £18,150 | £20,350 | £3,700 | £123,750 | £103,400"
  for slider in ["Making a sheet", "Paper and ink"] { tab.press_in(slider, "end") }
  expect text_of(tab, "#accounts .total") == "Outlay £202,400 | Loss if all sell £78,650"
  expect text_of(tab, "#verdict") == "The print run is too short to break even."
}

fn discount_reading(tab: BrowserTab) -> Text { reading_of(tab, "Shops' discount") }

test "the discount opens at 0%, and goes up to 60% in steps of 5" {
  tab = open_tab("/")
  expect discount_reading(tab) == "0%, leaving £7.50 a copy"
  tab.press_in("Shops' discount", "right")
  expect discount_reading(tab) == "5%, leaving £7.12 a copy"
  tab.press_in("Shops' discount", "end")
  expect discount_reading(tab) == "60%, leaving £3 a copy"
  tab.press_in("Shops' discount", "home")
  expect tab.value("Shops' discount") == "0" and tab.address() == "/"
}

fn drawn_staircase(tab: BrowserTab) -> (Text?, Text?, Text) {
  (
    tab.attribute(css("svg > .stairs"), "d"),
    tab.attribute(css("svg > .best"), "d"),
    text_of(tab, "#saving"),
  )
}

test "a discount lowers the takings, and leaves the sheets, the staircase and the outlay alone" {
  set_time_limit(120s)
  tab = open_tab("/")
  before = (drawn_frames(tab), drawn_staircase(tab))
  tab.type("Shops' discount", "35")
  expect (drawn_frames(tab), drawn_staircase(tab)) == before
  expect discount_reading(tab) == "35%, leaving £4.87 a copy"
  expect text_of(tab, "#verdict") == "The series breaks even at 14,343 copies."
  expect tab.texts(css("#accounts dl > div")) == [
    "Making 11 × £3,200 £35,200",
    "Printing 16,500 × £2.10 £34,650",
    "Outlay £69,850",
    "Of that, on slivers 2 × £6,350 £12,700",
    "Takings if all sell 16,500 × £4.87 £80,355",
    "Profit if all sell £10,505",
  ]
  tab.type("Shops' discount", "45")
  expect discount_reading(tab) == "45%, leaving £4.12 a copy"
}

test "taking the staircase's saving keeps the discount" {
  tab = open_tab("/?discount=40&{nine_moved}")
  expect totals(tab) == (10, "£63,500")
  expect text_of(tab, "#verdict") == "The series breaks even at 14,112 copies."
  expect text_of(tab, "#saving") == "Pick a step. Going to 1:28,000 saves 1 sheet and £6,350."
  tab.click("Going to 1:28,000")
  expect tab.value("Shops' discount") == "40"
  expect text_of(tab, "#verdict") == "The series breaks even at 12,700 copies."
}

test "the discount's reading fits, and its slider stays put as the verdict changes" {
  set_time_limit(120s)
  tab = open_tab("/?price=1390&rate=1000&run=6000&making=1000000")
  tab.resize(each(360, 660, 1000, 1400), 800)
  var depths = Set<Int>()
  for discount in ["0", "5", "55", "60"] {
    tab.type("Shops' discount", discount)
    expect not tab.overflows_horizontally(css("html, .control"))
    depth = tab.bounding_box("Shops' discount").y - tab.bounding_box(css("h1")).y
    depths.add(depth.to_int_clamped())
  }

  expect depths.size == 1
}
