// How the page writes its numbers, and its notices.
import ./placing { Refusal, farthest, most_placed }

pub fn scale(denominator: Int) -> Text { "1:{denominator.with_commas()}" }

pub fn sheets(count: Int) -> Text { count.with_noun("sheet", "sheets") }

pub fn copies(count: Int) -> Text { "{count.with_commas()} copies" }

// This rounds down, so that a sheet with a gap never reads as 100%.
pub fn percent(part: Int, whole: Int) -> Text {
  rounded = part * 100 / whole
  if rounded == 0 and part > 0 { "<1%" } else { "{rounded}%" }
}

pub fn money(pence: Size) -> Text {
  pounds = "£{(pence / 100).with_commas()}"
  if pence % 100 == 0 { pounds } else { "{pounds}.{(pence % 100).zero_pad(2)}" }
}

// For the round amounts on an axis.
pub fn short_money(pence: Size) -> Text {
  if pence < 100_000 { return money(pence) }
  if pence < 100_000_000 { return "£{F64(pence) / 100_000.0}k".replace(".0k", "k") }
  "£{F64(pence) / 100_000_000.0}m".replace(".0m", "m")
}

// The number of kilometres, to the nearest tenth.
pub fn km(metres: Size) -> Text { tenths((metres + 50) / 100) }

pub fn area(square_metres: Size) -> Text {
  if square_metres == 0 {
    "nothing"
  } else if square_metres < 100_000 {
    "<0.1 km²"
  } else {
    "{tenths((square_metres + 50_000) / 100_000)} km²"
  }
}

pub const damaged_link =
  "Part of this link couldn't be used, so this may not be the plan that was sent."

pub fn refitted(released: Int) -> Text {
  if released == 0 { return "Best fit now places the grid." }
  "Best fit released {released.with_noun("placed sheet", "placed sheets")}."
}

pub fn refusal(reason: Refusal) -> Text {
  match reason {
    :too_many => "At most {most_placed} sheets can be placed. Release one to place another."
    :too_far => "A sheet can't go that far. Its centre's coordinates must be from −{farthest.with_commas()} to {farthest.with_commas()} m."
  }
}

fn tenths(count: Int) -> Text { "{(count / 10).with_commas()}.{count % 10}" }

expect scale(25_500) == "1:25,500"
expect [percent(1, 1000), percent(99, 1000), percent(5, 5)] == ["<1%", "9%", "100%"]
expect [money(0), money(205), money(635_000)] == ["£0", "£2.05", "£6,350"]
expect [area(99_999), area(12_350_000)] == ["<0.1 km²", "12.4 km²"]
expect [area(0), area(1)] == ["nothing", "<0.1 km²"]
expect [km(0), km(13_850), km(20_025)] == ["0.0", "13.9", "20.0"]
expect [50_000, 150_000, 2_000_000].map(it => short_money(it)) == ["£500", "£1.5k", "£20k"]
expect [100_000_000, 120_000_000].map(it => short_money(it)) == ["£1m", "£1.2m"]
