import test_tabs { BrowserTab, css, open_tab }
import ./ground { Point }
import ./helpers {
  added_by, badge, drawn_frame, drawn_frames, nine_moved, placed_numbers, selected_number,
  sliver_numbers, text_of, totals,
}

with test_tabs

test "the keyboard can select, and Escape ends that wherever the focus is" {
  set_time_limit(120s)
  tab = open_tab("/?grid=fitted")
  for (key, number) in [
    ("enter", "1"), ("shift+enter", "9"), ("shift+enter", "8"), ("escape", ""),
  ] {
    tab.press_in("Sheet grid", key)
    expect selected_number(tab) == number
  }

  tab.press_in("Select sheet 3", "enter")
  expect selected_number(tab) == "3" and tab.is_checked("Best fit")
  tab.press_in("Price", "escape")
  expect selected_number(tab) == ""
}

test "with nothing selected, Shift and Enter select the last sheet, and Enter then the first" {
  tab = open_tab("/")
  tab.press_in("Sheet grid", "shift+enter")
  expect selected_number(tab) == "11"
  tab.press("enter")
  expect selected_number(tab) == "1"
}

test "the arrows move the grid by 500 metres, or by 100 with Shift" {
  tab = open_tab("/")
  for key in ["right", "down", "down", "shift+left", "shift+up"] { tab.press_in("Sheet grid", key) }
  expect drawn_frame(tab, 5).centre() == Point { x: 25_400, y: 18_900 }
}

test "an arrow and then its opposite leave the series as it was" {
  tab = open_tab("/?x=21600&y=13800")
  before = drawn_frames(tab)
  for key in ["up", "down"] { tab.press_in("Sheet grid", key) }
  expect tab.count(css(".frame")) == 10 and drawn_frames(tab) == before
}

fn after_moving_nine() -> BrowserTab {
  tab = open_tab("/")
  tab.click(each(badge(9), "Select sheet 9"))
  tab.press("right")
  tab
}

test "sliding sheet 9 east saves a sheet, outlasts a reload, and can be released" {
  set_time_limit(120s)
  tab = after_moving_nine()
  expect totals(tab) == (10, "£63,500") and text_of(tab, "#verdict b") == "8,467 copies"
  expect placed_numbers(tab) == "9" and added_by(tab, 9) == "95.2 km²"
  expect sliver_numbers(tab) == "10" and added_by(tab, 10) == "7.4 km²"
  expect tab.address().ends_with("&x=25000&y=18000&{nine_moved}")
  frames = drawn_frames(tab)
  tab.reload()
  expect drawn_frames(tab) == frames
  tab.click(badge(9))
  tab.click("Release")
  expect tab.address() == "/" and totals(tab) == (11, "£69,850") and selected_number(tab) == ""
}

test "where a move uncovers park the grid's sheet comes back, and the selection keeps up" {
  set_time_limit(120s)
  tab = after_moving_nine()
  tab.press("right")
  expect tab.count(css(".frame")) == 10
  tab.press("shift+right")
  expect tab.count(css(".frame")) == 11 and sliver_numbers(tab) == "9 | 10 | 11"
  expect added_by(tab, 9) == "0.3 km²" and added_by(tab, 10) == "0.4 km²"
  expect placed_numbers(tab) == "10" and selected_number(tab) == "10"
  expect drawn_frame(tab, 10).centre() == Point { x: 45_125, y: 30_850 }
}

test "after Escape the arrows move the grid, and the placed sheet stays" {
  set_time_limit(120s)
  tab = after_moving_nine()
  tab.press("escape")
  for _ in 0..6 { tab.press("down") }
  expect tab.address().ends_with("&x=25000&y=21000&{nine_moved}")
  expect totals(tab) == (9, "£57,150")
    and sliver_numbers(tab) == "7"
    and added_by(tab, 7) == "8.2 km²"
}
