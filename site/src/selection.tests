import test_tabs { BrowserTab, open_tab }
import ./helpers { badge, drawn_frame, drawn_frames, open_on_phone, pull, selected_number }
import ./ground { Point }

with test_tabs

fn selected_centre(tab: BrowserTab) -> Point {
  drawn_frame(tab, selected_number(tab).to_int() else panic("no sheet is selected")).centre()
}

test "a number selects its sheet, on the index or in the table, and changes no plan" {
  set_time_limit(120s)
  tab = open_tab("/")
  tab.click(badge(9))
  expect selected_number(tab) == "9" and tab.address() == "/"
  tab.click("Select sheet 4")
  expect selected_number(tab) == "4" and tab.address() == "/" and tab.is_focused("Sheet grid")
  tab.click("Done")
  expect selected_number(tab) == ""
  tab.press("down")
  expect tab.address().ends_with("&x=25000&y=18500")
}

test "either of two numbers on one centre can be tapped on a phone, and the map stays put" {
  set_time_limit(120s)
  tab = open_on_phone("/?sheet=25000,18000,portrait", width: 360)
  map = tab.bounding_box("Sheet grid")
  for sheet in [5, 6] {
    tab.tap(badge(sheet))
    expect selected_number(tab) == "{sheet}" and tab.bounding_box("Sheet grid") == map
  }

  // This is just below the number.
  number = tab.bounding_box(badge(2))
  scale = 760.0 / map.width
  tab.finger_down(
    "Sheet grid",
    (number.x + number.width / 2.0 - map.x) * scale,
    (number.y + number.height + 3.0 - map.y) * scale,
  )
  tab.finger_up()
  expect selected_number(tab) == "2" and tab.is_focused("Sheet grid")
}

test "the selection follows a grid sheet through a change of design, and ends if it goes" {
  set_time_limit(120s)
  tab = open_tab("/")
  tab.click(badge(9))
  tab.click("A2")
  expect selected_number(tab) != "9" and selected_centre(tab) == Point { x: 37_850, y: 26_500 }
  tab.click("A1")
  expect selected_number(tab) == "9"
  tab.click(badge(10))
  for scale in ["25500", "25000"] {
    tab.type("Scale", scale)
    expect selected_number(tab) == ""
  }
}

test "the selection follows a grid sheet while the grid is dragged and anchored again" {
  set_time_limit(120s)
  tab = open_tab("/?x=34000&y=18000")
  tab.click(badge(1))
  before = selected_centre(tab)
  pull(tab, 40.0, 0.0)
  tab.pointer_up()

  // That's 4.2 km at 106 m a unit, and the anchor then goes back by a pitch of 19,025 m.
  expect tab.address().ends_with("&x=19175&y=18000")
    and selected_centre(tab) == before.moved(4200, 0)
}

test "Escape in a drag brings back a selected sheet that the drag had lost" {
  set_time_limit(120s)
  tab = open_tab("/")
  tab.click(badge(11))
  pull(tab, 15.0, 24.0)
  expect drawn_frames(tab).size == 9 and selected_number(tab) == ""
  tab.press("escape")
  tab.pointer_up()
  expect selected_number(tab) == "11" and tab.address() == "/"
}

test "Best fit takes a selected grid sheet with it, and Start over ends the selection" {
  set_time_limit(120s)
  tab = open_tab("/")
  tab.click(badge(5))
  for _ in 0..2 {
    tab.click("Best fit")
    centre = selected_centre(tab)
    expect 2 * (centre.x - 25_000).abs() <= 19_025 and 2 * (centre.y - 18_000).abs() <= 12_850
  }

  tab.click("Start over")
  expect selected_number(tab) == ""
}
