pub const usual_terms = Terms {
  run: 1500,
  price: 750,
  discount: 0,
  making_cost: 320_000,
  print_rate: 300,
}

// A1 is just under half a square metre, and A0 just under a whole one.
expect copy_cost(:a1, 300) == 210
expect copy_cost(:a0, 300) == 360

test "ten sheets, worked by hand" {
  budget = Budget(10, :a1, usual_terms)
  expect (budget.making(), budget.printing(), budget.outlay()) == (3_200_000, 3_150_000, 6_350_000)
  expect budget.break_even() == :after(8467)
  expect budget.profit_if_sold_out() == 4_900_000
}

test "a copy that earns nothing over its printing never pays for the making" {
  budget = Budget(10, :a1, Terms { ..usual_terms, price: each(50, 200, 210), run: each(100, 6000) })
  expect budget.break_even() == :never_at_this_price
}

test "a short run can sell out and still lose money" {
  // Each copy leaves £5.40, and 593 of those are the first to reach £3,200. Runs go by hundreds.
  expect Budget(10, :a1, Terms { ..usual_terms, run: 500 }).break_even() == :run_too_short(600)
}

test "a higher price is advised only once the longest run falls short" {
  // Each copy leaves 50p, so 6,000 of them just pay £3,000.
  cheap = Terms { ..usual_terms, price: 260, making_cost: 300_000 }
  expect Budget(10, :a1, cheap).break_even() == :run_too_short(6000)
  expect Budget(10, :a1, Terms { ..cheap, making_cost: 310_000 }).break_even()
    == :price_too_low(270, 5200)
}

test "the dearest series of all pays at a price that's offered" {
  // A copy costs £10.60, and 5,883 times £1.70 is the first to reach £10,000.
  dearest = Terms { ..usual_terms, run: 100, price: 1070, making_cost: 1_000_000, print_rate: 1000 }
  expect Budget(10, :a0, dearest).break_even() == :price_too_low(1230, 5900)
}

test "a series can break even with its very last copy" {
  budget = Budget(2, :a1, Terms { ..usual_terms, run: 1000, price: 530 })
  expect budget.break_even() == :after(2000) and budget.profit_if_sold_out() == 0
}

test "what the press gets is rounded down on each copy, and not on the takings" {
  // 65% of £7.50 is £4.87½.
  budget = Budget(11, :a1, Terms { ..usual_terms, discount: 35 })
  expect budget.net_price() == 487 and budget.takings(16_500) == 8_035_500
  expect budget.outlay() == 6_985_000 and budget.break_even() == :after(14_343)
}

test "half a penny over the cost of printing is rounded away, and never breaks even" {
  // A copy costs £2.25, and 55% of £4.10 is £2.25½.
  budget = Budget(10, :a1, Terms { ..usual_terms, price: 410, discount: 45, print_rate: 330 })
  expect budget.copy_cost == 225
  expect budget.break_even() == :never_at_this_price
}

test "the highest price is advised if it just pays, and none if it just doesn't" {
  // A copy costs £5.60. At £15 the press gets £6, so 6,000 copies leave £2,400.
  dear = Terms { ..usual_terms, price: 1490, discount: 60, making_cost: 240_000, print_rate: 1000 }
  expect Budget(10, :a1, dear).break_even() == :price_too_low(1500, 6000)
  expect Budget(10, :a1, Terms { ..dear, price: 1500 }).break_even() == :run_too_short(6000)
  expect Budget(10, :a1, Terms { ..dear, price: each(1410, 1500), making_cost: 250_000 })
      .break_even()
    == :no_price_pays
}
