// How the page writes its numbers.

pub fn scale(denominator: Int) -> Text { "1:{denominator.with_commas()}" }

pub fn sheets(count: Int) -> Text { count.with_noun("sheet", "sheets") }

// This rounds down, so that a sliver never reads as 10%, nor a sheet with a gap as 100%.
pub fn percent(part: Int, whole: Int) -> Text {
  rounded = part * 100 / whole
  if rounded == 0 and part > 0 { "<1%" } else { "{rounded}%" }
}

expect scale(25_500) == "1:25,500"
expect [percent(1, 1000), percent(99, 1000), percent(5, 5)] == ["<1%", "9%", "100%"]
