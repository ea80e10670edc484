import test_tabs { BrowserTab, css, open_tab }
import ./helpers { nine_moved, number_in, outcome, pull, reading_of, text_of }

with test_tabs

// Reads a height off the chart as a person would, by its labelled lines.
fn sheets_at(tab: BrowserTab, y: F64) -> Int {
  zero = number_in(tab, "#staircase .level [data-label='0']", "y1")
  ten = number_in(tab, "#staircase .level [data-label='10']", "y1")
  (10.0 * (y - zero) / (ten - zero)).round().to_int_clamped()
}

test "on every step, the sheets plotted are those drawn, counted and costed" {
  set_time_limit(120s)
  tab = open_tab("/")
  if each(false, true) { tab.click("Best fit") }
  tab.type("Scale", "20000")
  chosen = ".step[aria-selected='true']"
  var visited = Set<Text>()
  for _ in 0..tab.count(css(".step")) {
    drawn = tab.count(css(".frame"))
    expect sheets_at(tab, number_in(tab, "{chosen} line", "y1")) == drawn
    expect sheets_at(tab, number_in(tab, "#staircase .marker circle", "cy")) == drawn
    expect tab.name_of(css(chosen)).starts_with("{drawn} sheets ")
    expect text_of(tab, "#count b:not(.loss)") == "{drawn} sheets"
    expect text_of(tab, "#verdict b") == "{(drawn * 635_000).ceil_div(750).with_commas()} copies"
    visited.add(tab.value("Scale"))
    tab.press_in("Steps", "right")
  }

  expect visited.size == tab.count(css(".step")) and visited.size > 5
}

test "picking a step takes its most detailed scale" {
  tab = open_tab("/")
  tab.click("Best fit")
  tab.click("6 sheets from 1:30,000 to 1:33,500")
  expect tab.value("Scale") == "30000" and tab.count(css(".frame")) == 6
  expect number_in(tab, "#staircase .marker circle", "cx")
    == number_in(tab, "[data-label='1:30,000']", "x1")
}

// The sheets on each tread of a line, and where that tread ends.
fn treads(tab: BrowserTab, line: Str) -> List<(Int, F64)> {
  path = tab.attribute(css("svg > {line}"), "d") else ""
  numbers = path.words().list()[1..].filter_map(move => move[1..].to_float())
  numbers.chunks(2).list().map(pair => (sheets_at(tab, pair[0]), pair[1]))
}

test "the dotted line is the staircase that the best fit then gives" {
  tab = open_tab("/")
  promised = treads(tab, ".best")
  expect promised.map(tread => tread.0) == [12, 11, 10, 9, 8, 7, 6, 5, 4, 3]
  expect treads(tab, ".stairs").map(tread => tread.0) == [13, 12, 11, 10, 9, 8, 7, 6, 5, 4]
  tab.click("Best fit")
  expect treads(tab, ".stairs") == promised and tab.count(css(".best")) == 0
  expect promised[6].1 == number_in(tab, "#step-30000 line", "x2")
}

test "the saving that's offered is the one that's made" {
  tab = open_tab("/")
  expect text_of(tab, "#saving") == "Pick a step. Going to 1:25,500 saves 1 sheet and £6,350."
  tab.click("Going to 1:25,500")
  expect tab.count(css(".frame")) == 10
  tab.type("Scale", "60000")
  expect text_of(tab, "#saving") == "Pick a step. No smaller scale here saves a sheet."
}

test "a step that saves three sheets saves the cost of them all" {
  tab = open_tab("/?scale=20000&overlap=2000")
  expect tab.count(css(".frame")) == 16
  expect text_of(tab, "#saving") == "Pick a step. Going to 1:20,500 saves 3 sheets and £19,050."
  tab.click("Going to 1:20,500")
  expect tab.count(css(".frame")) == 13
}

test "the left arrow climbs the staircase, and stops at the top" {
  tab = open_tab("/?scale=23500&grid=fitted")
  for scale in ["20500", "20000", "20000"] {
    tab.press_in("Steps", "left")
    expect tab.value("Scale") == scale
  }
}

// The sheets that a line plots above three of the axis's labels.
fn plotted(tab: BrowserTab, line: Str) -> List<Int> {
  found = treads(tab, line)
  ["1:20,000", "1:30,000", "1:50,000"].map(label => {
    x = number_in(tab, "[data-label='{label}']", "x1")
    (found.first_where(tread => tread.1 > x) else panic("the line stops short")).0
  })
}

// Goes to each of those scales, and counts the sheets in the index.
fn counted(tab: BrowserTab) -> List<Int> {
  ["20000", "30000", "50000"].map(scale => {
    tab.type("Scale", scale)
    tab.count(css(".frame"))
  })
}

test "both lines follow the paper, its orientation, the margin and the overlap" {
  set_time_limit(120s)
  tab = open_tab("/?margin=0&overlap=0")
  before = (plotted(tab, ".stairs"), plotted(tab, ".best"))
  control = each("B2", "Portrait", "Margin", "Overlap")
  if control is "B2" | "Portrait" { tab.click(control) } else { tab.press_in(control, "end") }
  (by_hand, best) = (plotted(tab, ".stairs"), plotted(tab, ".best"))
  expect by_hand != before.0 and best != before.1
  expect counted(tab) == by_hand
  tab.click("Best fit")
  expect counted(tab) == best
}

test "the staircase follows a drag before it's let go, and the dotted line stays" {
  tab = open_tab("/")
  before = (plotted(tab, ".stairs"), plotted(tab, ".best"))
  pull(tab, 60.0, 40.0)
  dragged = plotted(tab, ".stairs")
  expect dragged != before.0 and plotted(tab, ".best") == before.1
  tab.pointer_up()
  expect counted(tab) == dragged
}

test "each step is picked by a click anywhere above or below its own tread" {
  tab = open_tab("/")
  var from = number_in(tab, "#staircase .level [data-label='0']", "x1")
  for at, tread in treads(tab, ".stairs") {
    target = ":nth-child({at + 1} of .step) .target"
    expect number_in(tab, target, "x").is_near(from, 0.01)
    expect number_in(tab, target, "width").is_near(tread.1 - from, 0.01)
    top = number_in(tab, target, "y")
    expect (sheets_at(tab, top), sheets_at(tab, top + number_in(tab, target, "height"))) == (16, 0)
    from = tread.1
  }
}

test "the count isn't cut off when it's at the top of the axis" {
  tab = open_tab("/?scale=20000&paper=a0&x=22300&y=22800")
  expect tab.bounding_box(css(".marker text")).y >= tab.bounding_box("Steps").y
}

test "the key names both lines, and just the one once Best fit is on" {
  tab = open_tab("/")
  expect text_of(tab, "#staircase .key text") == "Grid where it is now | Best fit at each scale"
  tab.click("Best fit")
  expect tab.is_visible("Best fit now places the grid.")
  expect outcome(tab) == "9 sheets | 7,620 copies"
  expect text_of(tab, "#staircase .key text") == "Best fit at each scale"
}

test "where the staircase goes up before it goes down, the saving is the step beyond" {
  set_time_limit(120s)
  tab = open_tab("/?scale=44000&x=30000&y=14000")
  expect tab.count(css(".frame")) == 6
  expect text_of(tab, "#saving") == "Pick a step. Going to 1:46,000 saves 1 sheet and £6,350."
  tab.press_in("Steps", "right")
  expect reading_of(tab, "Scale") == "1:45,500" and tab.count(css(".frame")) == 7
  expect text_of(tab, "#saving") == "Pick a step. Going to 1:46,000 saves 2 sheets and £12,700."
  tab.press_in("Steps", "right")
  expect reading_of(tab, "Scale") == "1:46,000" and outcome(tab) == "5 sheets | 4,234 copies"
}

test "the solid line and its saving count a placed sheet, and the dotted line doesn't" {
  set_time_limit(120s)
  tab = open_tab("/")
  dotted = tab.attribute(css("svg > .best"), "d")
  tab.visit("/?{nine_moved}")
  expect ["21500", "24500", "25000"].map(first => tab.name_of(css("#step-{first}"))) == [
    "12 sheets from 1:21,500 to 1:24,000",
    "11 sheets at 1:24,500",
    "10 sheets from 1:25,000 to 1:27,500",
  ]
  expect text_of(tab, "#saving") == "Pick a step. Going to 1:28,000 saves 1 sheet and £6,350."
  expect tab.attribute(css("svg > .best"), "d") == dotted
  expect text_of(tab, "#staircase .key text")
    == "Placed sheets and the grid | Best fit at each scale"
}
