import test_tabs { css, open_tab }
import ./helpers { drawn_frame, drawn_frames, sum_of, text_of }

with test_tabs

test "the page opens on a plan whose figures can be checked by hand" {
  tab = open_tab("/")
  expect text_of(tab, ".controls b")
    == "1:25,000 | 841 × 594 mm | 1.0 km | 1,500 a sheet | £7.50 a copy"
  expect text_of(tab, "#count") == "At 1:25,000 the park takes 11 sheets, including 2 slivers."

  // 11 × (£3,200 + 1,500 × £2.10) is £69,850, which is 9,313⅓ times £7.50.
  expect text_of(tab, "#verdict") == "The series breaks even at 9,314 copies."
}

test "the scale and the paper set the size of the sheets that are drawn" {
  tab = open_tab("/")
  tab.type("Scale", "40000")
  tab.click("B1")
  expect (drawn_frame(tab, 1).width(), drawn_frame(tab, 1).height()) == (960 * 40, 667 * 40)
  tab.click("Portrait")
  expect (drawn_frame(tab, 1).width(), drawn_frame(tab, 1).height()) == (667 * 40, 960 * 40)
  expect text_of(tab, ".paper b") == "707 × 1000 mm"
  expect text_of(tab, "#count b:not(.loss)") == "{drawn_frames(tab).size} sheets"
}

// ISO 216's sides, and a copy's cost at £3 a square metre, rounded up, with 60p for finishing.
const papers: List<(Text, Int, Int, Text)> = [
  ("A2", 594, 420, "£1.35"),
  ("B2", 707, 500, "£1.67"),
  ("A1", 841, 594, "£2.10"),
  ("B1", 1000, 707, "£2.73"),
  ("A0", 1189, 841, "£3.60"),
]

test "each paper is named, drawn and charged for at its standard size" {
  set_time_limit(120s)
  tab = open_tab("/")
  for (name, width, height, cost) in papers {
    tab.click(name)
    expect text_of(tab, ".paper b") == "{width} × {height} mm"
    expect tab.texts(css(".paper [aria-pressed='true']"))[0] == name
    frame = drawn_frame(tab, 1)
    expect (frame.width(), frame.height()) == ((width - 40) * 25, (height - 40) * 25)
    expect sum_of(tab, "Printing").contains(" × {cost} ")
  }
}

test "the overlap is the ground that neighbours share" {
  tab = open_tab("/")
  tab.type("Overlap", "2500")
  expect drawn_frame(tab, 5).right - drawn_frame(tab, 6).left == 2500
}

test "the page says so if the series never breaks even" {
  tab = open_tab("/")
  tab.type("Price", each("50", "200", "210"))
  expect text_of(tab, "#verdict") == "The series never breaks even."
  tab.type("Price", "220")
  expect text_of(tab, "#verdict") == "The price is too low to break even."
}

test "larger paper can make a copy cost more than it sells for" {
  tab = open_tab("/")
  tab.type("Price", "350")
  tab.type("Print run", "4000")

  // 11 × (£3,200 + 4,000 × £2.10) is £127,600.
  expect text_of(tab, "#verdict") == "The series breaks even at 36,458 copies."
  tab.click("A0")
  expect text_of(tab, "#verdict") == "The series never breaks even."
}

test "every slider reaches both of its ends" {
  tab = open_tab("/")
  sliders = ["Scale", "Overlap", "Print run", "Price"]
  for slider in sliders { tab.press_in(slider, "home") }
  expect text_of(tab, ".controls b")
    == "1:20,000 | 841 × 594 mm | 0.0 km | 100 a sheet | £0.50 a copy"
  for slider in sliders { tab.press_in(slider, "end") }
  expect text_of(tab, ".controls b")
    == "1:60,000 | 841 × 594 mm | 3.0 km | 6,000 a sheet | £15 a copy"
}
