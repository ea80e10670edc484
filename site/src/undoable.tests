import test_tabs { BrowserTab, css, open_tab, wait }
import ./helpers {
  badge, drawn_frames, nine_moved, outcome, placed_numbers, pull, selected_number, seven, text_of,
  totals, under_pull,
}

with test_tabs

const one_placed = "/?discount=40&{nine_moved}"

test "starting over can be undone" {
  tab = open_tab("/?scale=40000&grid=fitted")
  expect tab.count(css(".frame")) == 4
  tab.click("Start over")
  expect tab.count(css(".frame")) == 11 and tab.value("Scale") == "25000"
  expect tab.address() == "/" and tab.is_disabled("Start over")
  tab.click("Undo")
  expect tab.count(css(".frame")) == 4 and tab.is_checked("Best fit")
}

test "Start over releases every placed sheet, and Undo brings them back" {
  set_time_limit(120s)
  tab = open_tab(seven)
  address = tab.address()
  tab.click("Start over")
  expect tab.address() == "/" and placed_numbers(tab) == ""
  tab.click("Undo")
  expect tab.address() == address and totals(tab) == (7, "£44,450")
}

test "the discount outlasts a reload, goes with Start over and comes back with Undo" {
  set_time_limit(120s)
  tab = open_tab("/")
  tab.type("Shops' discount", "35")
  expect tab.address().contains("&discount=35&")
  shown = (tab.value("Shops' discount"), text_of(tab, "#verdict, #accounts"))
  tab.reload()
  expect (tab.value("Shops' discount"), text_of(tab, "#verdict, #accounts")) == shown
  tab.click("Start over")
  expect tab.value("Shops' discount") == "0"
  expect text_of(tab, "#verdict") == "The series breaks even at 9,314 copies."
  tab.click("Undo")
  expect (tab.value("Shops' discount"), text_of(tab, "#verdict, #accounts")) == shown
}

test "Undo is on offer for ten seconds" {
  set_time_limit(120s)
  tab = open_tab(one_placed)
  tab.set_frame_rate(4)
  tab.click("Start over")
  tab.point_at(css("html"), 1.0, 1.0)
  wait(8s)
  expect tab.is_visible("Undo")
  wait(4s)
  expect not tab.is_visible("Undo") and outcome(tab) == "11 sheets | 9,314 copies"
}

test "the best fit follows the scale, and stays put when it's turned off" {
  tab = open_tab("/")
  tab.click("Best fit")
  expect drawn_frames(tab).size == 9
  tab.type("Scale", "30000")
  fitted = drawn_frames(tab)
  expect fitted.size == 6
  tab.click("Best fit")
  expect drawn_frames(tab) == fitted and not tab.is_checked("Best fit")
}

test "turning on the best fit doesn't add a sheet to a grid that was anchored by hand" {
  tab = open_tab("/?scale=60000&overlap=1500&x=38700&y=7800")
  tab.press_in("Sheet grid", "right")
  tab.type("Scale", "25500")
  expect tab.count(css(".frame")) == 8
  tab.click("Best fit")
  expect tab.count(css(".frame")) == 8
}

test "Best fit releases every placed sheet, and Undo brings them back" {
  set_time_limit(120s)
  tab = open_tab(seven)
  frames = drawn_frames(tab)
  tab.click("Select sheet 2")
  tab.click("Best fit")
  expect tab.count(css(".frame")) == 9 and placed_numbers(tab) == "" and selected_number(tab) == ""
  expect not tab.address().contains("sheet")
    and tab.is_visible("Best fit released 7 placed sheets.")
  tab.click("Undo")
  expect drawn_frames(tab) == frames and not tab.is_checked("Best fit")

  // The grid's rows change, so the numbers do.
  tab.click("Portrait")
  expect drawn_frames(tab).sorted_by(it => it.left) == frames.sorted_by(it => it.left)
}

test "Best fit offers Undo for a grid that was anchored by hand, and none when it's turned off" {
  set_time_limit(120s)
  tab = open_tab("/?grid=fitted")
  tab.click("Best fit")
  expect not tab.is_visible("Undo")
  tab.press_in("Sheet grid", "left")
  address = tab.address()
  tab.click("Best fit")
  tab.click("Undo")
  expect tab.address() == address
}

test "Undo of Best fit brings back the placed sheet, and drops a change that was made since" {
  set_time_limit(120s)
  tab = open_tab(one_placed)
  tab.click("Best fit")
  expect tab.is_visible("Best fit released 1 placed sheet.")
  tab.click("B1")
  expect outcome(tab) == "6 sheets | too short to break even"
  tab.click("Undo")
  expect tab.attribute("A1", "aria-pressed") == "true"
  expect outcome(tab) == "10 sheets | 14,112 copies" and placed_numbers(tab) == "9"
}

// Undo, by the keys that its notice offers.
fn undo(tab: BrowserTab) {
  for key in ["f8", "enter"] { tab.press(key) }
}

test "Undo during a drag brings the placed sheet back for good, and a new drag keeps it" {
  set_time_limit(120s)
  tab = open_tab(one_placed)
  tab.click("Start over")
  pull(tab, 40.0, 0.0)
  undo(tab)
  if each(false, true) { tab.press("escape") } else { tab.point_at("Sheet grid", 380.0, 250.0) }
  tab.pointer_up()
  expect outcome(tab) == "10 sheets | 14,112 copies"
  expect placed_numbers(tab) == "9"
  expect tab.address().ends_with("&x=25000&y=18000&{nine_moved}")

  // A unit is 96 m here.
  wait(1s)
  pull(tab, 40.0, 0.0)
  tab.pointer_up()
  expect tab.address().ends_with("&x=28800&y=18000&{nine_moved}")
}

test "Best fit stays on when it's turned on during a drag" {
  set_time_limit(120s)
  tab = open_tab(one_placed)
  pull(tab, 40.0, 0.0)
  for key in ["shift+tab", "space"] { tab.press(key) }
  tab.point_at("Sheet grid", 380.0, 250.0)
  tab.pointer_up()
  expect tab.is_checked("Best fit") and placed_numbers(tab) == ""
  expect outcome(tab) == "9 sheets | 12,700 copies"
}

type Hold = grid | sheet | unmoved | number | slider | slider_by_finger
type Ending = release | escape | interruption

// Presses something, and gives the element that has the press.
fn Hold.begin(self, tab: BrowserTab) -> Text {
  match self {
    :grid => pull(tab, 40.0, 0.0)
    :sheet => {
      tab.click(badge(under_pull))
      pull(tab, 40.0, 0.0)
    }
    :unmoved => pull(tab, 0.0, 0.0)
    :number => {
      tab.hover(badge(1))
      tab.pointer_down()
    }
    :slider => {
      tab.point_at("Price", 30.0, 14.0)
      tab.pointer_down()
    }
    :slider_by_finger => {
      tab.finger_down("Price", 30.0, 14.0)
      tab.finger_move("Price", 70.0, 14.0)
    }
  }

  if self is :slider | :slider_by_finger { "Price" } else { "Sheet grid" }
}

fn Hold.finish(self, tab: BrowserTab, target: Str) {
  if self == :slider_by_finger {
    tab.finger_move(target, 140.0, 14.0)
    tab.finger_up()
  } else {
    // A number is selected by a press that goes nowhere.
    if self != :number { tab.point_at(target, 140.0, 14.0) }
    tab.pointer_up()
  }
}

test "whatever is held, and however that ends, what Undo, Start over or Best fit did stands" {
  set_time_limit(5m)
  (hold, control) = (Hold.all[each(0..Hold.all.size)], each("Undo", "Start over", "Best fit"))
  tab = open_tab(one_placed)
  for ending in Ending.all {
    tab.visit(one_placed)
    tab.click("Start over")
    tab.press_in("Overlap", "right")
    target = hold.begin(tab)
    held = tab.address()
    tab.press_in(control, "space")
    done = (tab.address(), tab.value("Price"))
    expect done.0 != held and tab.count(css(".held")) == 0
    match ending {
      :release => {}
      :escape => tab.press("escape")
      :interruption => tab.fire_event(target, "pointercancel")
    }

    selected = selected_number(tab)
    hold.finish(tab, target)
    expect (tab.address(), tab.value("Price")) == done and selected_number(tab) == selected

    // The keys work again.
    tab.press_in(target, "right")
    expect tab.address() != done.0
  }
}

test "a slider whose press is never released still answers to the keys after Start over" {
  set_time_limit(120s)
  tab = open_tab("/?price=800")

  // The browser's menu takes a button's release like this.
  tab.hover("Price")
  tab.fire_event("Price", "pointerdown")
  tab.click("Start over")
  tab.press_in("Price", "right")
  expect tab.value("Price") == "760"
}
