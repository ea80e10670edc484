import test_tabs { BrowserTab, css, open_tab }
import ./helpers { number_in, sum_of, text_of }

with test_tabs

// These two read the chart as a person would, by its labelled lines.
fn shows_pounds(tab: BrowserTab, selector: Str, attribute: Str, pounds: F64) -> Bool {
  zero = number_in(tab, "[data-label='£0']", "y1")
  mark = number_in(tab, "[data-label='£40k']", "y1")
  (40_000.0 * (number_in(tab, selector, attribute) - zero) / (mark - zero)).is_near(pounds, 0.01)
}

fn shows_copies(tab: BrowserTab, selector: Str, attribute: Str, copies: F64) -> Bool {
  zero = number_in(tab, ".tick [data-label='0']", "x1")
  mark = number_in(tab, ".tick [data-label='5,000']", "x1")
  (5000.0 * (number_in(tab, selector, attribute) - zero) / (mark - zero)).is_near(copies, 0.01)
}

test "there's a band for each sheet, with the slivers on top" {
  tab = open_tab("/")
  expect tab.count(css(".band")) == 11 and tab.count(css(".band.sliver")) == 2
  for sheet in 1..=11 {
    expect shows_pounds(tab, ".band[data-sheet='{sheet}']", "y", 6350.0 * F64(sheet))
  }

  expect shows_pounds(tab, ".outlay line", "y1", 69_850.0)
  expect text_of(tab, ".outlay") == "Outlay £69,850"
  expect tab.is_visible("One sheet, made and printed: £6,350")
}

test "the takings cross the outlay at the copies that are named" {
  tab = open_tab("/")
  expect text_of(tab, "#explanation")
    == "Sell 9,314 of the 16,500 printed, or about 847 of each sheet."
  expect text_of(tab, ".crossing") == "9,314 copies"
  expect shows_copies(tab, ".crossing circle", "cx", 9314.0)
  expect shows_pounds(tab, ".crossing circle", "cy", 69_850.0)
  expect shows_copies(tab, ".takings", "x1", 0.0) and shows_pounds(tab, ".takings", "y1", 0.0)
  expect shows_copies(tab, ".takings", "x2", 16_000.0)
  expect shows_pounds(tab, ".takings", "y2", 120_000.0)
}

test "below the cost of printing, the lines never meet" {
  tab = open_tab("/")
  tab.type("Price", "200")
  expect text_of(tab, "#explanation")
    == "It never breaks even: a copy sells for £2 and costs £2.10 to print."
  expect tab.count(css(".crossing")) == 0
  expect shows_copies(tab, ".takings", "x2", 16_500.0)
  expect shows_pounds(tab, ".takings", "y2", 33_000.0)
  expect shows_pounds(tab, ".shortfall circle", "cy", 33_000.0)
  expect text_of(tab, ".shortfall") == "Sold out, and £36,850 short"
}

test "a run that's too short says how long it has to be" {
  tab = open_tab("/")
  tab.type("Print run", "500")
  expect text_of(tab, "#explanation")
    == "Selling all 5,500 isn't enough. This price needs a run of 600 a sheet."
  expect text_of(tab, ".shortfall") == "Sold out, and £5,500 short"
  tab.type("Print run", "600")
  expect text_of(tab, ".crossing") == "6,542 copies"
}

test "a price that no run would pay for says what it takes, and that breaks even" {
  tab = open_tab("/?price=220")
  expect text_of(tab, "#verdict") == "The price is too low to break even."
  expect text_of(tab, "#explanation")
    == "No run up to 6,000 pays at this price. It takes £2.70, with a run of 5,400 a sheet."
  tab.type("Price", "270")
  tab.type("Print run", "5400")
  expect text_of(tab, "#verdict") == "The series breaks even at 59,238 copies."
}

test "the longest run is named if it just pays, and a higher price if it just doesn't" {
  tab = open_tab("/?price=260&making=300000")
  expect text_of(tab, "#verdict") == "The print run is too short to break even."
  expect text_of(tab, "#explanation").ends_with("This price needs a run of 6,000 a sheet.")
  tab.type("Making a sheet", "310000")
  expect text_of(tab, "#explanation").ends_with("It takes £2.70, with a run of 5,200 a sheet.")
}

test "with a discount, the takings climb by what the press gets" {
  tab = open_tab("/?discount=35")
  expect text_of(tab, ".crossing") == "14,343 copies"
  expect shows_copies(tab, ".crossing circle", "cx", 14_343.0)
  expect shows_pounds(tab, ".crossing circle", "cy", 69_850.0)
  expect shows_copies(tab, ".takings", "x2", 16_500.0)
  expect shows_pounds(tab, ".takings", "y2", 80_355.0)
}

test "a discount can make the run too short, and the run that's named breaks even" {
  tab = open_tab("/?discount=45")
  expect text_of(tab, "#verdict") == "The print run is too short to break even."
  expect text_of(tab, "#explanation").ends_with("This price needs a run of 1,600 a sheet.")
  expect text_of(tab, "#accounts .total") == "Outlay £69,850 | Loss if all sell £1,870"
  expect text_of(tab, ".shortfall") == "Sold out, and £1,870 short"
  expect shows_pounds(tab, ".shortfall circle", "cy", 67_980.0)
  tab.type("Print run", "1600")
  expect text_of(tab, "#verdict") == "The series breaks even at 17,515 copies."
  expect text_of(tab, "#accounts .total") == "Outlay £72,160 | Profit if all sell £352"
}

test "the price that's named is the cover price that would do at this discount" {
  tab = open_tab("/?discount=45&price=450")
  expect sum_of(tab, "Takings if all sell") == "16,500 × £2.47 £40,755"
  expect text_of(tab, "#verdict") == "The price is too low to break even."
  expect text_of(tab, "#explanation").ends_with("It takes £4.80, with a run of 6,000 a sheet.")
  tab.type("Price", "480")
  tab.type("Print run", "6000")
  expect text_of(tab, "#verdict") == "The series breaks even at 65,834 copies."
  expect text_of(tab, "#accounts .total").ends_with("Profit if all sell £440")
}

test "if the press gets just the cost of printing, the page gives all three amounts" {
  tab = open_tab("/?discount=50&price=420")
  expect text_of(tab, "#verdict") == "The series never breaks even."
  expect text_of(tab, "#explanation")
    == "It never breaks even: a copy sells for £4.20, the press gets £2.10, and it costs £2.10 to print."
  tab.type("Price", "430")
  expect text_of(tab, "#verdict") == "The price is too low to break even."
  expect text_of(tab, "#explanation").ends_with("It takes £5.30, with a run of 5,900 a sheet.")
  tab.type("Price", "300")
  expect text_of(tab, "#explanation")
    .ends_with("sells for £3, the press gets £1.50, and it costs £2.10 to print.")
}

test "where no price on the slider would do, the page says so and advises none" {
  // A copy costs £5.60, and at £15 the press gets £6. So 6,000 of them leave £2,400 of the £3,200.
  tab = open_tab("/?discount=60&rate=1000&price={each(1410, 1500)}")
  expect text_of(tab, "#verdict") == "The price is too low to break even."
  expect text_of(tab, "#explanation")
    == "No price up to £15 pays at this discount, even with a run of 6,000 a sheet."
  expect tab.count(css(".crossing")) == 0 and tab.count(css(".shortfall")) == 1
}

test "a sliver's band is on top whatever its number" {
  tab = open_tab("/?x=28000&y=15000")
  expect tab.attribute(css(".band.sliver"), "data-sheet") == "3"
  expect shows_pounds(tab, ".band.sliver", "y", 63_500.0)
}

test "the bands are all as deep, and fill the chart from nothing up to the outlay" {
  tab = open_tab("/?scale=30000&making=500000")
  var floor = number_in(tab, "[data-label='£0']", "y1")
  outlay = number_in(tab, ".outlay line", "y1")
  depth = (floor - outlay) / 9.0
  for place in 1..=9 {
    band = ":nth-child({place} of .band)"
    floor -= depth
    expect number_in(tab, band, "y").is_near(floor, 0.01)
    expect number_in(tab, band, "height").is_near(depth, 0.01)
  }

  expect number_in(tab, ".outlay line", "y2") == outlay
}

test "on a phone, an axis that reaches millions keeps its pound signs" {
  tab = open_tab("/?scale=20000&paper=a2&overlap=3000&run=6000&making=1000000&rate=1000")
  tab.resize(360, 800)
  chart = tab.bounding_box(css("#break-even > svg"))
  expect tab.bounding_boxes(css("#break-even .level text")).all(label => label.x >= chart.x)
}
