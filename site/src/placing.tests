// Plans with placed sheets, as their links open them.
import test_tabs { css, open_tab }
import ./helpers {
  added_by, drawn_frame, drawn_frames, is_inside, nine_moved, placed_numbers, seven, sheet_row,
  sliver_numbers, text_of, totals,
}

with test_tabs

test "seven sheets that are placed singly cover the park, with no sliver" {
  set_time_limit(120s)
  tab = open_tab(seven)
  expect totals(tab) == (7, "£44,450") and text_of(tab, ".headline b") == "7 sheets | 5,927 copies"
  expect placed_numbers(tab) == "1 | 2 | 3 | 4 | 5 | 6 | 7" and sliver_numbers(tab) == ""
  expect [2, 6, 7, 3, 1, 4, 5].map(sheet => drawn_frame(tab, sheet).centre().x)
    == [32_600, 20_800, 45_800, 10_400, 18_600, 25_600, 41_300]
  expect tab.name_of(css(".step[aria-selected='true']")) == "7 sheets from 1:24,000 to 1:60,000"
  tab.click(css("#step-23500"))
  expect drawn_frames(tab).size == 9 and tab.value("Scale") == "23500"
  expect placed_numbers(tab) == "1 | 2 | 3 | 4 | 5 | 6 | 9" and sliver_numbers(tab) == "7 | 8 | 9"
}

test "two sheets that are placed alike both cost, and each adds nothing" {
  tab = open_tab("/?{nine_moved}&{nine_moved}")
  expect totals(tab) == (11, "£69,850") and placed_numbers(tab) == "9 | 10"
  expect added_by(tab, 9) == "nothing" and added_by(tab, 10) == "nothing"
}

test "a sheet that's midway between two rows is numbered with the northern" {
  (y, number) = each((24_425, "5"), (24_426, "8"))
  tab = open_tab("/?sheet=10000,{y},landscape")
  expect tab.count(css(".frame")) == 12 and placed_numbers(tab) == number
}

test "a sheet that's clear of the park is kept, and is in view" {
  tab = open_tab(
    "/?sheet=1,2&sheet=100001,0,portrait&sheet=0,0,sideways&sheet=100000,90000,landscape"
  )
  expect tab.count(css(".frame")) == 12 and placed_numbers(tab) == "12"
  expect text_of(tab, sheet_row(12)) == "12 Far Howe placed sliver 0% nothing £6,350"
  expect is_inside(tab.bounding_box(css(".placed .frame")), tab.bounding_box("Sheet grid"))
}

test "a placed sheet keeps its centre and its way up, and its size follows the design" {
  set_time_limit(120s)
  tab = open_tab("/?sheet=-20000,-20000,landscape")
  for button in ["Portrait", "B1"] { tab.click(button) }
  for (slider, to) in [("Scale", "30500"), ("Margin", "5"), ("Overlap", "3000")] {
    tab.type(slider, to)
  }

  tab.press_in("Sheet grid", "left")
  frame = drawn_frame(tab, 1)
  expect frame.centre() == Point { x: -20_000, y: -20_000 }
  expect (frame.width(), frame.height()) == (30_195, 21_258)
}
