import test_tabs { css, open_tab }
import ./helpers {
  added_by, badge, drawn_frame, drawn_frames, placed_numbers, pull, selected_number, sliver_numbers,
  totals,
}

with test_tabs

test "a sheet turns about its centre, and is still placed when it's turned back" {
  set_time_limit(120s)
  tab = open_tab("/")
  opening = drawn_frames(tab)
  tab.click(badge(5))
  expect tab.is_disabled("Release")
  tab.click("Turn")
  frame = drawn_frame(tab, 5)
  expect totals(tab) == (12, "£76,200") and (frame.width(), frame.height()) == (13_850, 20_025)
  expect placed_numbers(tab) == "5" and sliver_numbers(tab) == "5 | 11 | 12"
  expect tab.texts(css(".adds"))[0] == "adds nothing" and added_by(tab, 5) == "nothing"
  expect drawn_frame(tab, 6) == opening[4] and frame.centre() == opening[4].centre()
  for sheet in [6, 5] {
    tab.click(badge(sheet))
    expect selected_number(tab) == "{sheet}"
  }

  tab.click("Turn")
  expect drawn_frames(tab) == opening and tab.address().ends_with("&sheet=25000,18000,landscape")
}

test "the arrows still work after each of the buttons" {
  set_time_limit(120s)
  tab = open_tab("/")
  tab.click(badge(5))
  tab.press_in("Turn", "enter")
  tab.press("up")
  expect tab.address().ends_with("&x=25000&y=18000&sheet=25000,17500,portrait")
  tab.click("Release")
  tab.press("up")
  expect tab.address().ends_with("&x=25000&y=17500")
}

test "the selected sheet's buttons wait for a drag to end" {
  tab = open_tab("/")
  tab.click(badge(5))
  pull(tab, 60.0, 40.0)
  expect ["Turn", "Release", "Done"].all(button => tab.is_disabled(button))
  tab.pointer_up()
  expect ["Turn", "Release", "Done"].all(button => tab.is_enabled(button))
}
