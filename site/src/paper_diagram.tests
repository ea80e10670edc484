import test_tabs { open_tab }
import ./helpers { drawn_frame, number_in, text_of }

with test_tabs

test "a wider margin takes ground off every sheet, but costs the same to print" {
  tab = open_tab("/")
  tab.press_in("Margin", "home")
  expect text_of(tab, "#one-sheet text") == "21.0 × 14.9 km"
  tab.press_in("Margin", "end")
  expect text_of(tab, "#one-sheet h2 + p") == "The margins leave 761 × 514 mm of map."
  expect text_of(tab, "#one-sheet text") == "19.0 × 12.9 km"
  expect (number_in(tab, ".mapped", "x"), number_in(tab, ".mapped", "width")) == (40.0, 761.0)
  expect (number_in(tab, ".mapped", "y"), number_in(tab, ".mapped", "height")) == (40.0, 514.0)
  expect (drawn_frame(tab, 1).width(), drawn_frame(tab, 1).height()) == (761 * 25, 514 * 25)
  expect text_of(tab, "#accounts small").contains("× £2.10")
}
