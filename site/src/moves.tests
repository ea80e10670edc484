// What holds for a move, however it's made.
import test_tabs { css, open_tab }
import ./helpers { badge, selected_number }

with test_tabs

test "a grid that's moved a long way is anchored again near the park's centre" {
  tab = open_tab("/?x=36000&y=18000")
  for _ in 0..3 { tab.press_in("Sheet grid", "right") }

  // That's 37,500 less one pitch of 19,025.
  expect tab.address().ends_with("&x=18475&y=18000")
}

test "moving or releasing a sheet leaves the others in the order first placed" {
  set_time_limit(120s)
  tab = open_tab("/?sheet=0,-40000,portrait&sheet=0,-60000,portrait&sheet=0,-80000,portrait")
  tab.click("Select sheet 3")
  tab.press("left")
  tab.click("Select sheet 2")
  tab.click("Release")
  expect tab.address().ends_with("&y=18000&sheet=-500,-40000,portrait&sheet=0,-80000,portrait")
  expect selected_number(tab) == ""
}

test "a move beyond the limit changes nothing, and the page says why" {
  set_time_limit(120s)
  tab = open_tab(
    "/?sheet=1,2&sheet=100001,0,portrait&sheet=0,0,sideways&sheet=100000,90000,landscape"
  )
  tab.click("Dismiss")  // That's the notice of the link's bad sheets.
  address = tab.address()
  tab.click(badge(12))
  for _ in 0..2 {
    tab.focus("Sheet grid")
    for key in ["right", "shift+right"] { tab.press(key) }
    expect tab.address() == address and selected_number(tab) == "12"
    expect tab.count(css(".toast")) == 1
      and tab.has_text(css(".toast"), "from −100,000 to 100,000 m")
    tab.click("OK")
  }
}

test "a 21st sheet can't be placed, but the 20 can still be moved" {
  set_time_limit(120s)
  tab = open_tab("/?price=800" + "&sheet=60000,60000,portrait".repeat(20))
  address = tab.address()
  tab.click("Select sheet 5")
  if each(false, true) { tab.click("Turn") } else { tab.press("right") }
  expect tab.address() == address and tab.has_text(css(".toast"), "At most 20 sheets")
  tab.click(badge(31))
  tab.click("Turn")
  expect tab.address().ends_with("&sheet=60000,60000,portrait&sheet=60000,60000,landscape")
}
