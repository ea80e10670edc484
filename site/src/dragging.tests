import test_tabs { css, open_tab, wait }
import ./carrow
import ./helpers {
  badge, drawn_frames, is_inside, placed_numbers, pull, selected_number, text_of, under_pull,
}
import ./outline { is_all_on }

with test_tabs

test "the grid follows the pointer, and the count and the cost follow the grid" {
  tab = open_tab("/")
  pixels = tab.bounding_box("Sheet grid").width / 760.0
  before = tab.bounding_box(css(".frame[data-sheet='5']"))
  pull(tab, 15.0, 24.0)
  after = tab.bounding_box(css(".frame[data-sheet='5']"))
  expect (after.x - before.x).is_near(15.0 * pixels, 1.0)
  expect (after.y - before.y).is_near(24.0 * pixels, 1.0)
  tab.pointer_up()

  // Nine sheets at £6,350 are £57,150.
  dropped = drawn_frames(tab)
  expect dropped.size == 9 and text_of(tab, ".headline b") == "9 sheets | 7,620 copies"
  tab.point_at("Sheet grid", 100.0, 100.0)
  expect drawn_frames(tab) == dropped
}

test "Escape calls off a drag, even if the pointer goes on moving" {
  tab = open_tab("/")
  tab.click("Best fit")
  before = drawn_frames(tab)
  pull(tab, 60.0, 40.0)
  expect drawn_frames(tab) != before and not tab.is_checked("Best fit")
  tab.press("escape")
  tab.point_at("Sheet grid", 100.0, 100.0)
  tab.pointer_up()
  expect drawn_frames(tab) == before and tab.is_checked("Best fit")
}

test "a touch that's interrupted puts the grid back" {
  tab = open_tab("/")
  before = drawn_frames(tab)
  tab.finger_down("Sheet grid", 300.0, 250.0)
  tab.finger_move("Sheet grid", 350.0, 300.0)
  expect drawn_frames(tab) != before
  tab.cancel_touch()
  expect drawn_frames(tab) == before
}

test "the grid doesn't stick to the pointer after the browser's menu opens in a drag" {
  tab = open_tab("/")
  pull(tab, 60.0, 40.0)

  // The menu takes the button's release, so the page never hears it.
  tab.fire_event("Sheet grid", "contextmenu")
  before = drawn_frames(tab)
  tab.point_at("Sheet grid", 100.0, 100.0)
  expect drawn_frames(tab) == before
}

test "however a press is interrupted, the grid is put back, and answers to the keys again" {
  set_time_limit(120s)
  tab = open_tab("/")
  for interruption in ["pointercancel", "contextmenu"] {
    for distance in [0.0, 60.0] {
      before = drawn_frames(tab)
      pull(tab, distance, distance)
      tab.fire_event("Sheet grid", interruption)
      tab.point_at("Sheet grid", 100.0, 100.0)
      expect drawn_frames(tab) == before
      tab.press_in("Sheet grid", "left")
      expect drawn_frames(tab) != before
      tab.pointer_up()
    }
  }
}

test "a click on the map isn't a drag" {
  tab = open_tab("/")
  tab.click("Best fit")
  pull(tab, 1.0, 1.0)
  tab.pointer_up()
  expect tab.is_checked("Best fit")
}

test "a drag goes on when the sheet that it began on is no longer needed" {
  tab = open_tab("/")
  tab.finger_down("Sheet grid", 300.0, 550.0)
  expect tab.attribute(css(".pointed .frame"), "data-sheet") == "11"
  tab.finger_move("Sheet grid", 315.0, 574.0)
  expect drawn_frames(tab).size == 9
  tab.finger_move("Sheet grid", 300.0, 550.0)
  tab.finger_up()
  expect drawn_frames(tab).size == 11 and tab.count(css(".held")) == 0
}

test "a drag that ends outside the map leaves the park covered, and every sheet in view" {
  tab = open_tab("/")
  pull(tab, 700.0, -280.0)
  expect tab.count(css(".held")) == 1
  tab.pointer_up()
  wait(1s)
  frames = drawn_frames(tab)
  expect is_all_on(carrow.boundary, frames)
  map = tab.bounding_box("Sheet grid")
  for sheet in tab.bounding_boxes(css(".frame")) { expect is_inside(sheet, map) }
}

test "a drag inside the selected sheet moves it alone, in steps of 100 metres" {
  set_time_limit(120s)
  tab = open_tab("/")
  tab.click(badge(under_pull))
  pull(tab, 15.0, -24.0)
  tab.pointer_up()

  // A unit is 106 m here.
  expect tab.address().ends_with("&x=25000&y=18000&sheet=26600,15500,landscape")
  expect placed_numbers(tab) == "6" and selected_number(tab) == "6"
}

test "just inside the selected sheet's corners a drag moves it, and just outside, the grid" {
  set_time_limit(120s)
  tab = open_tab("/")
  tab.click(badge(5))
  (map, frame) = (tab.bounding_box("Sheet grid"), tab.bounding_box(css(".selected .frame")))
  scale = 760.0 / map.width
  for (side, inset) in [(0.0, 4.0), (0.0, -4.0), (1.0, 4.0), (1.0, -4.0)] {
    x = (frame.x - map.x + side * frame.width + (1.0 - 2.0 * side) * inset) * scale
    y = (frame.y - map.y + side * frame.height + (1.0 - 2.0 * side) * inset) * scale
    tab.finger_down("Sheet grid", x, y)
    tab.finger_move("Sheet grid", x + 30.0, y)
    expect tab.address().contains("&x=25000&y=18000&sheet=") == (inset > 0.0)
    expect tab.address() != "/"
    tab.cancel_touch()
    wait(1s)
  }
}

test "Escape calls off a sheet's drag, with Best fit on again and the sheet still selected" {
  set_time_limit(120s)
  tab = open_tab("/?grid=fitted")
  (address, before) = (tab.address(), drawn_frames(tab))
  tab.click(badge(4))
  tab.pointer_down()
  tab.point_at("Sheet grid", 100.0, 100.0)
  expect not tab.is_checked("Best fit") and placed_numbers(tab) != ""
  expect before.all(frame => drawn_frames(tab).has(frame))
  tab.press("escape")
  tab.point_at("Sheet grid", 150.0, 100.0)
  tab.pointer_up()
  expect tab.address() == address and drawn_frames(tab) == before and selected_number(tab) == "4"
}

test "a sheet that's dragged back to where it was isn't placed" {
  tab = open_tab("/")
  tab.click(badge(under_pull))
  pull(tab, 60.0, 40.0)
  tab.point_at("Sheet grid", 300.0, 250.0)
  tab.pointer_up()
  expect tab.address() == "/" and selected_number(tab) == "5"
}

test "a sheet that's dragged off the index is in view once it's dropped" {
  tab = open_tab("/")
  tab.click(badge(under_pull))
  pull(tab, 600.0, 0.0)
  tab.pointer_up()
  wait(1s)
  expect tab.address().ends_with("&sheet=88600,18000,landscape")
  expect is_inside(tab.bounding_box(css(".placed .frame")), tab.bounding_box("Sheet grid"))
}

test "a drag beyond the limit changes nothing, and the page says why" {
  tab = open_tab("/")
  tab.click(badge(under_pull))
  pull(tab, 60.0, 0.0)
  for x in [1050.0, 1100.0] { tab.point_at("Sheet grid", x, 250.0) }
  tab.pointer_up()
  expect tab.address() == "/" and selected_number(tab) == "5"
  expect tab.count(css(".toast")) == 1 and tab.has_text(css(".toast"), "can't go that far")
}

test "a drag that begins on a number moves the grid, and selects nothing" {
  tab = open_tab("/")
  tab.hover(badge(5))
  tab.pointer_down()
  tab.point_at("Sheet grid", 350.0, 300.0)
  tab.pointer_up()
  expect tab.address() != "/" and selected_number(tab) == ""
}

test "Escape in a press that hasn't moved ends the press, and only then the selection" {
  tab = open_tab("/")
  tab.click(badge(under_pull))
  pull(tab, 0.0, 0.0)
  tab.press("escape")
  tab.point_at("Sheet grid", 360.0, 290.0)
  expect tab.address() == "/" and selected_number(tab) == "5"
  tab.press("escape")
  expect selected_number(tab) == ""
}

test "a second finger keeps hold of what the first took, until the last one lifts" {
  set_time_limit(120s)
  tab = open_tab("/")
  tab.click(badge(under_pull))
  tab.finger_down("Sheet grid", 300.0, 250.0)
  tab.finger_move("Sheet grid", 315.0, 250.0)
  tab.finger_down("Sheet grid", 100.0, 100.0, finger: 2)
  tab.finger_up(finger: 1)
  expect tab.address().ends_with("&x=25000&y=18000&sheet=26600,18000,landscape")
  tab.finger_move("Sheet grid", 100.0, 76.0, finger: 2)
  expect tab.count(css(".held")) == 1
  tab.finger_up(finger: 2)
  expect tab.address().ends_with("&x=25000&y=18000&sheet=26600,15500,landscape")
  expect tab.count(css(".held")) == 0
}
