const terms = Terms { run: 1500, price: 750, making_cost: 320_000, print_rate: 300 }

// A1 is just under half a square metre, and A0 just under a whole one.
expect copy_cost(:a1, 300) == 210
expect copy_cost(:a0, 300) == 360

test "ten sheets, worked by hand" {
  budget = Budget(10, :a1, terms)
  expect (budget.making(), budget.printing(), budget.outlay()) == (3_200_000, 3_150_000, 6_350_000)
  expect budget.break_even() == :after(8467)
  expect budget.profit_if_sold_out() == 4_900_000
}

test "a copy that earns nothing over its printing never pays for the making" {
  budget = Budget(10, :a1, Terms { ..terms, price: each(50, 200, 210), run: each(100, 6000) })
  expect budget.break_even() == :never_at_this_price
}

test "a short run can sell out and still lose money" {
  // Each copy leaves £5.40, and 593 of those are the first to reach £3,200. Runs go by hundreds.
  expect Budget(10, :a1, Terms { ..terms, run: 500 }).break_even() == :run_too_short(600)
}

test "a higher price is advised only once the longest run falls short" {
  // Each copy leaves 50p, so 6,000 of them just pay £3,000.
  cheap = Terms { ..terms, price: 260, making_cost: 300_000 }
  expect Budget(10, :a1, cheap).break_even() == :run_too_short(6000)
  expect Budget(10, :a1, Terms { ..cheap, making_cost: 310_000 }).break_even()
    == :price_too_low(270, 5200)
}

test "the dearest series of all pays at a price that's offered" {
  // A copy costs £10.60, and 5,883 times £1.70 is the first to reach £10,000.
  dearest = Terms { run: 100, price: 1070, making_cost: 1_000_000, print_rate: 1000 }
  expect Budget(10, :a0, dearest).break_even() == :price_too_low(1230, 5900)
}

test "a series can break even with its very last copy" {
  budget = Budget(2, :a1, Terms { ..terms, run: 1000, price: 530 })
  expect budget.break_even() == :after(2000) and budget.profit_if_sold_out() == 0
}
