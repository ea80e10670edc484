// What a slider offers, and what a finger or the mouse does to it.
import test_tabs { BrowserTab, css, open_tab }
import ./budget { Discount, MakingCost, Price, PrintRate, PrintRun }
import ./helpers { open_on_phone, outcome, reading_of, selected_number, sliders, sum_of, text_of }
import ./sheet_design { Margin, Overlap, Scale }

with test_tabs

const discount = "Shops' discount"

fn expect_offers(tab: BrowserTab, slider: Str, is_allowed: fn(Int) -> Bool) {
  [least, most, step] = ["min", "max", "step"].map(name => {
    (tab.attribute(slider, name) else "1").to_int() else panic("it isn't a number")
  }) else panic("there are three")

  for amount in least - 2 * step..=most + 2 * step {
    expect is_allowed(amount) == (least <= amount <= most and (amount - least) % step == 0)
  }
}

test "each slider offers just the amounts that its setting's type allows" {
  set_time_limit(120s)
  tab = open_tab("/")
  expect_offers(tab, "Scale", it => Scale.of(it) is not none)
  expect_offers(tab, "Overlap", it => Overlap.of(it) is not none)
  expect_offers(tab, "Print run", it => PrintRun.of(it) is not none)
  expect_offers(tab, "Price", it => Price.of(it) is not none)
  expect_offers(tab, "Margin", it => Margin.of(it) is not none)
  expect_offers(tab, "Making a sheet", it => MakingCost.of(it) is not none)
  expect_offers(tab, "Paper and ink", it => PrintRate.of(it) is not none)
  expect_offers(tab, discount, it => Discount.of(it) is not none)
}

// How far the page is scrolled.
fn scrolled(tab: BrowserTab) -> F64 { -tab.bounding_box(css("html")).y }

// Brings a slider as near to the middle of the screen as it will come.
fn scroll_to(tab: BrowserTab, slider: Str) {
  tab.scroll_by(css("h1"), 0.0, tab.bounding_box(slider).y - 400.0)
}

// Puts a finger down this share of the way along a slider, and gives that in pixels.
fn land(tab: BrowserTab, slider: Str, share: F64) -> F64 {
  x = share * tab.bounding_box(slider).width
  tab.finger_down(slider, x, 14.0)
  x
}

test "a swipe from the shops' discount scrolls the page, and leaves the profit as it was" {
  set_time_limit(120s)
  tab = open_on_phone("/")
  scroll_to(tab, discount)
  x = land(tab, discount, 0.8)
  before = scrolled(tab)

  // On a busy machine, the move that starts a scroll isn't followed exactly, so it's a short one.
  // The next goes as far as the screen does, since the slider is near the foot of the page.
  tab.finger_move(discount, x, 39.0)
  tab.finger_move(discount, x, 799.0 - tab.bounding_box(discount).y)
  tab.finger_up()
  expect scrolled(tab) < before - 100.0
  expect tab.value(discount) == "0" and sum_of(tab, "Profit if all sell") == "£53,900"
}

test "a tap on a slider sets it, and so does a drag along it" {
  set_time_limit(120s)
  tab = open_on_phone("/")
  x = land(tab, discount, 0.82)
  tab.finger_up()
  expect tab.value(discount) == "50" and sum_of(tab, "Loss if all sell") == "£7,975"

  // The page follows the finger before it lifts.
  tab.finger_down(discount, x, 14.0)
  tab.finger_move(discount, 0.58 * tab.bounding_box(discount).width, 14.0)
  expect text_of(tab, "#verdict b") == "14,343 copies"
  tab.finger_up()
  expect tab.value(discount) == "35" and text_of(tab, "#verdict b") == "14,343 copies"
}

test "a drag that lands beside the thumb and goes back to it leaves the slider there" {
  set_time_limit(120s)
  tab = open_on_phone("/")
  tab.finger_down(discount, 26.0, 14.0)
  tab.finger_move(discount, 0.0, 14.0)
  tab.finger_up()
  expect tab.value(discount) == "0" and tab.address() == "/"
}

// Where a finger goes, in pixels across and on from where it landed. Each of these scrolls.
const swipes: List<List<(F64, F64)>> = [
  [(0.0, 120.0)],
  [(-12.0, 0.0), (-12.0, 120.0)],
  [(0.0, 40.0), (-70.0, 120.0)],
  [(-70.0, 70.0), (-70.0, 120.0)],
]

test "however a finger scrolls from any slider, the page is as it was, and the keys still work" {
  set_time_limit(5m)
  slider = sliders[each(0..sliders.size)]
  tab = open_on_phone("/")
  expect tab.count(css("input[type='range']")) == sliders.size

  // Another scale or margin would have no such sheet, and so would end the selection.
  tab.click("Select sheet 10")
  (amount, shown) = (tab.value(slider), text_of(tab, "main"))
  for swipe in swipes {
    scroll_to(tab, slider)
    x = land(tab, slider, 0.8)
    (top, before) = (tab.bounding_box(slider).y, scrolled(tab))
    way = if before > 0.0 { 1.0 } else { -1.0 }
    for (across, on) in swipe {
      tab.finger_move(slider, x + across, top - tab.bounding_box(slider).y + 14.0 + way * on)
    }

    tab.finger_up()
    expect (scrolled(tab) - before).abs() > 50.0
    expect tab.value(slider) == amount and tab.address() == "/" and tab.is_disabled("Start over")
    expect selected_number(tab) == "10" and text_of(tab, "main") == shown
  }

  tab.press_in(slider, "right")
  expect tab.value(slider) != amount and tab.address() != "/"
}

test "a drag along a slider that the browser takes away is called off" {
  set_time_limit(120s)
  tab = open_on_phone("/")
  tab.finger_move("Price", land(tab, "Price", 0.8) - 60.0, 14.0)
  expect tab.address() != "/"
  tab.cancel_touch()
  expect tab.value("Price") == "750" and tab.address() == "/"
}

test "a second finger that lands on a slider during a scroll sets nothing" {
  set_time_limit(120s)
  tab = open_on_phone("/")
  scroll_to(tab, "Margin")
  x = land(tab, "Margin", 0.8)
  tab.finger_move("Margin", x, 74.0)
  tab.finger_down("Price", 90.0, 14.0, finger: 2)
  tab.finger_move("Price", 20.0, 14.0, finger: 2)
  for finger in [1, 2] { tab.finger_up(finger: finger) }
  expect tab.value("Price") == "750" and tab.address() == "/"
}

test "the mouse sets a slider as it's pressed, drags it from beyond its end, and then lets go" {
  set_time_limit(120s)
  tab = open_tab("/")
  track = tab.bounding_box("Scale")
  tab.point_at("Scale", track.width / 2.0, track.height / 2.0)
  tab.pointer_down()
  expect reading_of(tab, "Scale") == "1:40,000" and tab.count(css(".frame")) == 6
  tab.point_at("Scale", track.width + 80.0, track.height + 200.0)
  tab.pointer_up()
  expect reading_of(tab, "Scale") == "1:60,000" and outcome(tab) == "4 sheets | 3,387 copies"
  address = tab.address()
  tab.hover("Scale")
  expect reading_of(tab, "Scale") == "1:60,000" and tab.address() == address
  tab.press("left")
  expect reading_of(tab, "Scale") == "1:59,500"
}
