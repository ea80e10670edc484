// Works each control in turn, and compares the whole page with a model. The model is written from
// SPEC.md and README.md, and calls none of the page's own sums.
import random
import test_tabs { BrowserTab, css, open_tab }
import ./ground { Point, Rect }
import ./helpers {
  badge, cells, column_under, drawn_frame, drawn_frames, drawn_outline, nine_moved, pull,
  reading_of, sum_of, text_of,
}
import ./outline { areas_added, is_all_on }

with test_tabs

table Stock | label: Str | long: Int | short: Int {
  a2        | "A2"       | 594       | 420
  b2        | "B2"       | 707       | 500
  a1        | "A1"       | 841       | 594
  b1        | "B1"       | 1000      | 707
  a0        | "A0"       | 1189      | 841
}

data PlacedSheet { centre: Point, is_portrait: Bool }

data Model {
  scale: Int = 25_000,
  paper: Stock = :a1,
  is_portrait: Bool = false,
  margin: Int = 20,
  overlap: Int = 1000,
  run: Int = 1500,
  price: Int = 750,
  discount: Int = 0,
  making: Int = 320_000,
  rate: Int = 300,
  placed: List<PlacedSheet> = [],
}

type Move =
  | scale
  | paper
  | turn
  | margin
  | overlap
  | run
  | price
  | discount
  | making
  | rate
  | drag
  | fit
  | step
  | reload
  | undercut
  | shave
  | slide_sheet
  | turn_sheet

fn Model.copy_cost(self) -> Int {
  60 + (@paper.long * @paper.short * @rate + 999_999) / 1_000_000
}

// What the press gets for a copy at this cover price, in whole pence.
fn Model.gets(self, price: Int) -> Int { (100 * price - @discount * price) / 100 }

// The highest price on the slider that leaves the press no more than this.
fn Model.last_leaving(self, most: Int) -> Int {
  var price = 1500
  while @gets(price) > most { price -= 10 }
  price
}

// `luck` is a random number, which chooses where the control is set.
fn Model.make(edit self, tab: BrowserTab, move: Move, luck: Int) {
  match move {
    :scale => @scale = slide(tab, "Scale", 20_000 + luck % 81 * 500)
    :margin => @margin = slide(tab, "Margin", luck % 41)
    :overlap => @overlap = slide(tab, "Overlap", luck % 31 * 100)
    :run => @run = slide(tab, "Print run", 100 + luck % 60 * 100)
    :price => @price = slide(tab, "Price", 50 + luck % 146 * 10)
    :discount => @discount = slide(tab, "Shops' discount", 5 + luck % 12 * 5)
    :undercut => @price = slide(tab, "Price", @last_leaving(@copy_cost() - 1))
    :shave => @price = slide(tab, "Price", min(@last_leaving(@copy_cost()) + 10, 1500))
    :making => @making = slide(tab, "Making a sheet", 20_000 + luck % 99 * 10_000)
    :rate => @rate = slide(tab, "Paper and ink", 100 + luck % 91 * 10)
    :paper => {
      @paper = Stock.all[luck % 5]
      tab.click(@paper.label)
    }
    :turn => {
      @is_portrait = not @is_portrait
      tab.click(if @is_portrait { "Portrait" } else { "Landscape" })
    }
    :drag => {
      pull(tab, F64(luck % 300 - 150), F64(luck / 300 % 200 + 10))
      tab.pointer_up()
    }
    :step => {
      tab.press_in("Steps", if luck % 2 == 0 { "left" } else { "right" })
      @scale = tab.value("Scale").to_int() else panic("a slider holds a number")
    }
    :slide_sheet => {
      at = @select(tab, luck)
      for key in ["right", "shift+up"] { tab.press(key) }
      @placed[at].centre.x += 500
      @placed[at].centre.y -= 100
      tab.click("Done")
    }
    :turn_sheet => {
      at = @select(tab, luck)
      tab.click("Turn")
      @placed[at].is_portrait = not @placed[at].is_portrait
      tab.click("Done")
    }
    :fit => {
      tab.click("Best fit")
      @placed = []
    }
    :reload => tab.reload()
  }
}

// Selects a sheet that's about to be placed, and gives its position among those that are.
fn Model.select(edit self, tab: BrowserTab, luck: Int) -> Int {
  sheet = 1 + luck % tab.count(css(".frame"))
  tab.click(badge(sheet))
  frame = drawn_frame(tab, sheet)
  as_placed = PlacedSheet { centre: frame.centre(), is_portrait: frame.height() > frame.width() }
  if not @placed.has(as_placed) { @placed.push(as_placed) }
  @placed.find(as_placed) else panic("it's just been added")
}

fn slide(tab: BrowserTab, slider: Str, to: Int) -> Int {
  tab.type(slider, "{to}")
  to
}

fn Model.expect_page(self, tab: BrowserTab) {
  frames = drawn_frames(tab)
  added = areas_added(drawn_outline(tab, ".park"), frames)
  limit = 992_890_000.0 / F64(frames.size) / 10.0
  slivers = List.filled_by(frames.size, at => at + 1).filter(sheet => F64(added[sheet - 1]) < limit)
  @expect_cover(tab, frames, added)
  expect_count(tab, frames.size)
  expect_slivers(tab, slivers, (limit / 1_000_000.0).to_fixed(1))
  @expect_sums(tab, frames.size, slivers.size)
}

fn Model.sheet_size(self, is_portrait: Bool) -> (Int, Int) {
  (across, down) = if is_portrait {
    (@paper.short, @paper.long)
  } else {
    (@paper.long, @paper.short)
  }

  ((across - 2 * @margin) * @scale / 1000, (down - 2 * @margin) * @scale / 1000)
}

fn Model.expect_cover(self, tab: BrowserTab, frames: [Rect], added: [Int]) {
  var unseen = copy @placed, on_grid = List<Rect>()
  for at, frame in frames {
    if tab.count(css(".placed [data-sheet='{at + 1}']")) == 0 {
      expect added[at] > 0
      on_grid.push(frame)
      continue
    }

    as_placed = PlacedSheet { centre: frame.centre(), is_portrait: frame.height() > frame.width() }
    expect (frame.width(), frame.height()) == @sheet_size(as_placed.is_portrait)
    _ = unseen.remove(unseen.find(as_placed) else panic("no sheet was placed there"))
  }

  expect unseen.is_empty()
  (width, height) = @sheet_size(@is_portrait)
  for frame in on_grid {
    expect (frame.width(), frame.height()) == (width, height)
    expect (frame.left - on_grid[0].left) % (width - @overlap) == 0
    expect (frame.top - on_grid[0].top) % (height - @overlap) == 0
  }

  expect is_all_on(drawn_outline(tab, ".park"), frames)
}

fn expect_count(tab: BrowserTab, sheets: Int) {
  numbers = List.filled_by(sheets, at => "{at + 1}")
  expect tab.texts(css(".sheet-number")) == numbers
  expect cells(tab, "Sheet") == numbers
  expect tab.count(css(".band")) == sheets
  count = if sheets == 1 { "1 sheet" } else { "{sheets} sheets" }
  expect text_of(tab, "#count b:not(.loss)") == count and text_of(tab, ".marker") == count
  expect tab.name_of(css(".step[aria-selected='true']")).starts_with("{count} ")
}

// Each place that marks slivers has to mark these sheets, and no others. The limit is in km².
fn expect_slivers(tab: BrowserTab, slivers: [Int], limit: Str) {
  numbers = slivers.map(sheet => "{sheet}")
  expect tab.texts(css(".sliver .sheet-number")) == numbers
  for heading in ["Near", "On no other"] {
    expect cells(tab, "Sheet", rows: "tr:has({column_under(tab, heading)} .loss)") == numbers
  }

  for marked in [".sheet.sliver .frame", ".band.sliver"] {
    expect tab.count(css(marked)) == slivers.size
    expect slivers.all(sheet => tab.count(css("{marked}[data-sheet='{sheet}']")) == 1)
  }

  expect digits(text_of(tab, "#count .loss")) == slivers.size
  expect tab.is_visible("Sliver: adds under {limit} km²")
}

fn Model.expect_sums(self, tab: BrowserTab, sheets: Int, slivers: Int) {
  (making, printing) = (sheets * @making, sheets * @run * @copy_cost())
  net = @gets(@price)
  expect reading_of(tab, "Shops' discount").starts_with("{@discount}%, ")
  expect pence(reading_of(tab, "Shops' discount").cut(',').1 else "") == net
  (outlay, takings) = (making + printing, sheets * @run * net)
  expect tab.texts(css("#accounts dd")).map(it => pence(it))
    == [making, printing, outlay, outlay / sheets * slivers, takings, (takings - outlay).abs()]
  expect cells(tab, "Cost").sum(it => pence(it)) == outlay
  expect sheets * pence(text_of(tab, "#break-even .legend")) == outlay
  expect pence(text_of(tab, ".outlay")) == outlay
  expect tab.has_text(css("#accounts dl"), if takings < outlay { "Loss" } else { "Profit" })

  copies = "{((outlay + net - 1) / net).with_commas()} copies"
  is_hopeless = net <= @copy_cost()
  paying = @first_paying()
  expect text_of(tab, "#verdict")
    == if is_hopeless {
      "The series never breaks even."
    } else if paying?.0 != @price {
      "The price is too low to break even."
    } else if takings < outlay {
      "The print run is too short to break even."
    } else {
      "The series breaks even at {copies}."
    }

  expect tab.has_text(css("#explanation"), "never breaks even") == is_hopeless
  expect text_of(tab, ".crossing") == if takings < outlay { "" } else { copies }
  if takings < outlay and not is_hopeless {
    advice = text_of(tab, "#explanation")
    (price, run) = paying else {
      expect advice.starts_with("No price up to £15 pays at this discount")
      return
    }

    expect advice.ends_with("a run of {run.with_commas()} a sheet.")
    expect pence((advice.cut_text("£").1 else "").cut(' ').0)
      == if price > @price { price } else { 0 }
  }
}

// Tries each run on the slider at this price, and then at each higher price, until one pays.
fn Model.first_paying(self) -> (Int, Int)? {
  for price in @price..=1500 by 10 {
    for run in 100..=6000 by 100 {
      if run * @gets(price) >= @making + run * @copy_cost() { return (price, run) }
    }
  }

  expect @discount > 0
  none
}

// The number that a text's digits spell, which is 0 if it has none.
fn digits(text: Str) -> Int {
  var number = 0
  for byte in text.bytes {
    if byte.to_digit(10) is some(digit) { number = 10 * number + digit }
  }

  number
}

fn pence(money: Str) -> Int {
  if money.has('.') { digits(money) } else { 100 * digits(money) }
}

test "after each control is worked, all of the page agrees with a plain model" {
  set_time_limit(5m)
  var rng = random.new(each(1, 2, 3)), model = Model {}, moves = Move.all.list()
  rng.shuffle(edit moves)
  tab = open_tab("/")
  for move in moves {
    model.make(tab, move, rng.below(1_000_000))
    model.expect_page(tab)
  }
}

test "the page agrees with the model for dozens of the smallest sheets" {
  set_time_limit(120s)
  tab = open_tab("/?scale=20000&paper=a2&margin=40&overlap=3000&run=6000")
  expect tab.count(css(".frame")) > 40
  Model { scale: 20_000, paper: :a2, margin: 40, overlap: 3000, run: 6000 }.expect_page(tab)
}

test "the page agrees with the model when 20 more are placed beside those" {
  set_time_limit(120s)
  placed = List.filled_by(20, at => PlacedSheet {
    centre: Point { x: 5000 * at, y: 44_000 },
    is_portrait: at % 2 == 0,
  })

  entries = placed.map(
    it => "&sheet={it.centre.x},44000,{if it.is_portrait { "portrait" } else { "landscape" }}"
  )
  tab = open_tab("/?scale=20000&paper=a2&margin=40&overlap=3000&run=6000{entries.join("")}")
  expect tab.count(css(".frame")) > 60
  Model { scale: 20_000, paper: :a2, margin: 40, overlap: 3000, run: 6000, placed }.expect_page(tab)
}

test "the page agrees with the model for a single sheet" {
  tab = open_tab("/?scale=60000&paper=a0&margin=0&grid=fitted")
  expect tab.count(css(".frame")) == 1
  Model { scale: 60_000, paper: :a0, margin: 0 }.expect_page(tab)
}

test "the sums agree with the model at every discount, from a profit to never breaking even" {
  set_time_limit(120s)

  // A copy costs £5.60. The run is too short from 40%, the price too low at 55%, and no price pays
  // at 60%, where £14 leaves just that cost.
  tab = open_tab("/?price=1410&rate=1000&making=500000")
  var model = Model { price: 1410, rate: 1000, making: 500_000 }
  for discount in 0..=60 by 5 {
    model.discount = slide(tab, "Shops' discount", discount)
    model.expect_sums(tab, 11, 2)
  }

  model.price = slide(tab, "Price", 1400)
  model.expect_sums(tab, 11, 2)
}

data Case { address: Text, sheets: Int, slivers: List<Int>, limit: Text, cost: Text }

const cases: List<Case> = [
  Case { address: "/", sheets: 11, slivers: [10, 11], limit: "9.0", cost: "£12,700" },
  Case {
    address: "/?scale=20000&paper=b2&margin=27&overlap=2600&x=29400&y=19920",
    sheets: 27,
    slivers: [1, 2, 11, 12, 24, 27],
    limit: "3.7",
    cost: "£34,230",
  },
  Case {
    address: "/?scale=53500&paper=a0&margin=4&overlap=1600&x=16400&y=4400",
    sheets: 3,
    slivers: [3],
    limit: "33.1",
    cost: "£8,600",
  },
  Case {
    address: "/?scale=60000&paper=a0&grid=fitted",
    sheets: 1,
    slivers: [],
    limit: "99.3",
    cost: "£0",
  },
  Case {
    address: "/?scale=20000&paper=a2&margin=40&overlap=3000",
    sheets: 47,
    slivers: [1, 2, 3, 4, 7, 8, 12, 13, 25, 26, 32, 33, 39, 45],
    limit: "2.1",
    cost: "£73,150",
  },
  Case { address: "/?{nine_moved}", sheets: 10, slivers: [10], limit: "9.9", cost: "£6,350" },
  Case {
    address: "/?sheet=25000,18000,portrait",
    sheets: 12,
    slivers: [5, 11, 12],
    limit: "8.3",
    cost: "£19,050",
  },
]

test "a sliver is judged by what it adds, however full its map is" {
  set_time_limit(120s)
  plan = cases[each(0..cases.size)]
  tab = open_tab(plan.address)
  expect_count(tab, plan.sheets)
  expect_slivers(tab, plan.slivers, plan.limit)
  expect sum_of(tab, "Of that, on slivers").ends_with(" {plan.cost}")
}
