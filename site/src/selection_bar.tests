// Moving the selected sheet by the keys, turning it and releasing it.
import test_tabs { BrowserTab, css, open_tab }
import ./ground { Point }
import ./helpers {
  added_by, badge, drawn_frame, drawn_frames, nine_moved, placed_numbers, pull, selected_number,
  sliver_numbers, text_of, totals,
}

with test_tabs

fn after_moving_nine() -> BrowserTab {
  tab = open_tab("/")
  tab.click(each(badge(9), "Select sheet 9"))
  tab.press("right")
  tab
}

test "sliding sheet 9 east saves a sheet, outlasts a reload, and can be released" {
  set_time_limit(120s)
  tab = after_moving_nine()
  expect totals(tab) == (10, "£63,500") and text_of(tab, "#verdict b") == "8,467 copies"
  expect placed_numbers(tab) == "9" and added_by(tab, 9) == "95.2 km²"
  expect sliver_numbers(tab) == "10" and added_by(tab, 10) == "7.4 km²"
  expect tab.address().ends_with("&x=25000&y=18000&{nine_moved}")
  frames = drawn_frames(tab)
  tab.reload()
  expect drawn_frames(tab) == frames
  tab.click(badge(9))
  tab.click("Release")
  expect tab.address() == "/" and totals(tab) == (11, "£69,850") and selected_number(tab) == ""
}

test "where a move uncovers park the grid's sheet comes back, and the selection keeps up" {
  set_time_limit(120s)
  tab = after_moving_nine()
  tab.press("right")
  expect tab.count(css(".frame")) == 10
  tab.press("shift+right")
  expect tab.count(css(".frame")) == 11 and sliver_numbers(tab) == "9 | 10 | 11"
  expect added_by(tab, 9) == "0.3 km²" and added_by(tab, 10) == "0.4 km²"
  expect placed_numbers(tab) == "10" and selected_number(tab) == "10"
  expect drawn_frame(tab, 10).centre() == Point { x: 45_125, y: 30_850 }
}

test "after Escape the arrows move the grid, and the placed sheet stays" {
  set_time_limit(120s)
  tab = after_moving_nine()
  tab.press("escape")
  for _ in 0..6 { tab.press("down") }
  expect tab.address().ends_with("&x=25000&y=21000&{nine_moved}")
  expect totals(tab) == (9, "£57,150")
    and sliver_numbers(tab) == "7"
    and added_by(tab, 7) == "8.2 km²"
}

test "a sheet turns about its centre, and is still placed when it's turned back" {
  set_time_limit(120s)
  tab = open_tab("/")
  opening = drawn_frames(tab)
  tab.click(badge(5))
  expect tab.is_disabled("Release")
  tab.click("Turn")
  frame = drawn_frame(tab, 5)
  expect totals(tab) == (12, "£76,200") and (frame.width(), frame.height()) == (13_850, 20_025)
  expect placed_numbers(tab) == "5" and sliver_numbers(tab) == "5 | 11 | 12"
  expect tab.texts(css(".adds"))[0] == "adds nothing" and added_by(tab, 5) == "nothing"
  expect drawn_frame(tab, 6) == opening[4] and frame.centre() == opening[4].centre()
  for sheet in [6, 5] {
    tab.click(badge(sheet))
    expect selected_number(tab) == "{sheet}"
  }

  tab.click("Turn")
  expect drawn_frames(tab) == opening and tab.address().ends_with("&sheet=25000,18000,landscape")
}

test "the arrows still work after each of the buttons" {
  set_time_limit(120s)
  tab = open_tab("/")
  tab.click(badge(5))
  tab.press_in("Turn", "enter")
  tab.press("up")
  expect tab.address().ends_with("&x=25000&y=18000&sheet=25000,17500,portrait")
  tab.click("Release")
  tab.press("up")
  expect tab.address().ends_with("&x=25000&y=17500")
}

test "moving or releasing a sheet leaves the others in the order first placed" {
  set_time_limit(120s)
  tab = open_tab("/?sheet=0,-40000,portrait&sheet=0,-60000,portrait&sheet=0,-80000,portrait")
  tab.click("Select sheet 3")
  tab.press("left")
  tab.click("Select sheet 2")
  tab.click("Release")
  expect tab.address().ends_with("&y=18000&sheet=-500,-40000,portrait&sheet=0,-80000,portrait")
  expect selected_number(tab) == ""
}

test "a move beyond the limit changes nothing, and the page says why" {
  set_time_limit(120s)
  tab = open_tab(
    "/?sheet=1,2&sheet=100001,0,portrait&sheet=0,0,sideways&sheet=100000,90000,landscape"
  )
  tab.click("Dismiss")  // That's the notice of the link's bad sheets.
  address = tab.address()
  tab.click(badge(12))
  for _ in 0..2 {
    tab.focus("Sheet grid")
    for key in ["right", "shift+right"] { tab.press(key) }
    expect tab.address() == address and selected_number(tab) == "12"
    expect tab.count(css(".toast")) == 1
      and tab.has_text(css(".toast"), "from −100,000 to 100,000 m")
    tab.click("OK")
  }
}

test "a 21st sheet can't be placed, but the 20 can still be moved" {
  set_time_limit(120s)
  tab = open_tab("/?price=800" + "&sheet=60000,60000,portrait".repeat(20))
  address = tab.address()
  tab.click("Select sheet 5")
  if each(false, true) { tab.click("Turn") } else { tab.press("right") }
  expect tab.address() == address and tab.has_text(css(".toast"), "At most 20 sheets")
  tab.click(badge(31))
  tab.click("Turn")
  expect tab.address().ends_with("&sheet=60000,60000,portrait&sheet=60000,60000,landscape")
}

test "the selected sheet's buttons wait for a drag to end" {
  tab = open_tab("/")
  tab.click(badge(5))
  pull(tab, 60.0, 40.0)
  expect ["Turn", "Release", "Done"].all(button => tab.is_disabled(button))
  tab.pointer_up()
  expect ["Turn", "Release", "Done"].all(button => tab.is_enabled(button))
}
