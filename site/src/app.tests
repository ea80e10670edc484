import test_tabs { css, open_tab }
import ./helpers { badge, is_inside, nine_moved, sliver_numbers, sum_of, text_of }

with test_tabs

test "README.md's example saves a sheet, in the words that it quotes" {
  set_time_limit(120s)
  tab = open_tab("/")
  opening = "At 1:25,000 the park takes 11 sheets, including 2 slivers. The series breaks even at 9,314 copies."
  expect text_of(tab, ".headline") == opening
  expect sliver_numbers(tab) == "10 | 11" and sum_of(tab, "Outlay") == "£69,850"
  tab.click(badge(9))
  tab.press("right")
  expect text_of(tab, ".headline")
    == "At 1:25,000 the park takes 10 sheets, including 1 sliver. The series breaks even at 8,467 copies."
  expect sum_of(tab, "Outlay") == "£63,500"
  tab.click("Copy link")
  expect (tab.copied() else "").ends_with("&{nine_moved}")
  tab.click("Start over")
  expect text_of(tab, ".headline") == opening
}

test "neither chart changes the plan for an arrow that's part of a shortcut" {
  set_time_limit(120s)
  tab = open_tab("/")
  chart = each("Sheet grid", "Steps")
  for held in ["alt", "ctrl", "meta"] {
    for arrow in ["left", "right", "up", "down"] {
      tab.press_in(chart, "{held}+{arrow}")
      expect tab.address() == "/"
    }
  }

  tab.press_in(chart, "left")
  expect tab.address() != "/"
}

test "the page fits its window, and the map stays put as the headline changes" {
  set_time_limit(120s)
  tab = open_tab("/?scale=20000&paper=a2&overlap=3000&margin=40&run=6000")
  tab.resize(each(360, 660, 1000, 1280), 800)
  expect not tab.overflows_horizontally(css("html, .control"))
  top = tab.bounding_box("Sheet grid").y
  tab.type("Scale", "60000")
  tab.type("Price", "50")
  tab.click("Best fit")
  expect tab.bounding_box("Sheet grid").y == top
}

const extremes: List<Text> = [
  "/?scale=20000&paper=a2&margin=40&overlap=3000&run=6000&making=1000000&rate=1000&price=1500",
  "/?scale=20000&paper=a0&x=22300&y=22800&price=50",
  "/?scale=60000&paper=a0&margin=0&grid=fitted&run=100&making=20000&rate=100&price=360",
  "/?scale=20000&paper=a2&margin=40&overlap=3000&run=6000&making=1000000&rate=1000&price=50&discount=60",
]

test "at the ends of their ranges, all of the line charts' lettering is inside them" {
  set_time_limit(120s)
  tab = open_tab(extremes[each(0..extremes.size)])
  for width in [360, 1280] {
    tab.resize(width, 800)
    for chart in ["#staircase > svg", "#break-even > svg"] {
      edge = tab.bounding_box(css(chart))
      for text in tab.bounding_boxes(css("{chart} text")) { expect is_inside(text, edge) }
    }
  }
}

test "whatever is pressed, the sheets drawn are the sheets counted and costed" {
  set_time_limit(120s)
  tab = open_tab("/")
  for _ in 0..8 {
    tab.run_random_steps(5)
    drawn = tab.count(css(".frame"))
    expect text_of(tab, "#count b").starts_with("{drawn} sheet")
      and tab.count(css(".band")) == drawn
    expect text_of(tab, "#accounts small").starts_with("{drawn} × ")
  }
}
