import test_tabs { css, open_tab }
import ./helpers { text_of }

with test_tabs

test "the sums for the opening plan" {
  tab = open_tab("/")
  expect tab.texts(css("#accounts dl > div")) == [
    "Making 11 × £3,200 £35,200",
    "Printing 16,500 × £2.10 £34,650",
    "Outlay £69,850",
    "Of that, on slivers 2 × £6,350 £12,700",
    "Takings if all sell 16,500 × £7.50 £123,750",
    "Profit if all sell £53,900",
  ]
}

test "the costs can be changed, as far as a loss" {
  tab = open_tab("/")
  for slider in ["Making a sheet", "Paper and ink"] { tab.press_in(slider, "home") }
  expect text_of(tab, "#accounts dd") == "£2,200 | £18,150 | £20,350 | £3,700 | £123,750 | £103,400"
  for slider in ["Making a sheet", "Paper and ink"] { tab.press_in(slider, "end") }
  expect text_of(tab, "#accounts .total") == "Outlay £202,400 | Loss if all sell £78,650"
  expect text_of(tab, "#verdict") == "The print run is too short to break even."
}
