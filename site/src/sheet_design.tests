pub const a1_at_25k = SheetDesign {
  scale: 25_000,
  paper: :a1,
  orientation: :landscape,
  margin: 20,
  overlap: 1000,
}

test "the margins show no ground" {
  // At 1:25,000 a millimetre is 25 metres, and 801 by 554 of them are inside the margins.
  expect a1_at_25k.ground_size() == Extent { width: 20_025, height: 13_850 }
  expect SheetDesign { ..a1_at_25k, margin: 0 }.ground_size().width == 21_025
}

test "turning the paper swaps the sides" {
  upright = SheetDesign { ..a1_at_25k, orientation: :portrait }
  expect upright.ground_size() == Extent { width: 13_850, height: 20_025 }
}

test "the overlap brings the sheets closer together" {
  expect a1_at_25k.pitch() == Extent { width: 19_025, height: 12_850 }
}

test "half a metre is rounded down" {
  expect SheetDesign { ..a1_at_25k, scale: 25_500 }.ground_size().width == 20_425
}
