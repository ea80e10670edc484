// What a series costs, and how many copies pay for it. Money is in pence. Every sheet is made, and
// its whole run is printed, before the first copy is sold.
import ./sheet_design { Paper }

// Folding a copy and giving it a cover costs the same whatever its size.
pub const finishing_cost = 60

pub const shortest_run = 100
pub const longest_run = 6000
pub const run_step = 100

// The copies that are printed of each sheet.
pub type PrintRun = Int where shortest_run <= it <= longest_run and it % run_step == 0

pub const lowest_price = 50
pub const highest_price = 1500
pub const price_step = 10

// What a copy sells for in a shop, which is its cover price.
pub type Price = Int where lowest_price <= it <= highest_price and it % price_step == 0

pub const no_discount = 0
pub const deepest_discount = 60
pub const discount_step = 5

// The percentage of the cover price that the shops keep.
pub type Discount = Int where no_discount <= it <= deepest_discount and it % discount_step == 0

pub const cheapest_making = 20_000
pub const dearest_making = 1_000_000
pub const making_step = 10_000

// The survey, cartography and plates for one sheet, however little park it holds.
pub type MakingCost = Int where cheapest_making <= it <= dearest_making and it % making_step == 0

pub const lowest_rate = 100
pub const highest_rate = 1000
pub const rate_step = 10

// The paper and ink for a square metre.
pub type PrintRate = Int where lowest_rate <= it <= highest_rate and it % rate_step == 0

pub data Terms {
  run: PrintRun,
  price: Price,
  discount: Discount,
  making_cost: MakingCost,
  print_rate: PrintRate,
}

pub type BreakEven =
  | after(copies: Int)
  | run_too_short(run_needed: PrintRun)
  | price_too_low(price_needed: Price, run_needed: PrintRun)
  | no_price_pays
  | never_at_this_price

pub type Budget {
  pub readonly sheets: Size,
  pub readonly copy_cost: Int,
  pub readonly terms: Terms,
}
  claim @sheets > 0 and @copy_cost > finishing_cost
  // However dear the series is, with no discount there's a price and a run on offer that would pay.
  claim longest_run * (highest_price - @copy_cost) >= @terms.making_cost

pub fn Budget.new(sheets: Size, paper: Paper, terms: Terms) -> Budget {
  require sheets > 0
  claim result.sheets == sheets and result.terms == terms and result.is_printed_on(paper)

  Budget { sheets, copy_cost: copy_cost(paper, terms.print_rate), terms }
}

// The printer charges for the margins too, and rounds up to a penny.
fn copy_cost(paper: Paper, rate: PrintRate) -> Int {
  finishing_cost + (paper.long_side * paper.short_side * rate).ceil_div(1_000_000)
}

// Whether a copy costs its finishing, and the fewest pence that pay for all of this paper.
pub spec fn Budget.is_printed_on(self, paper: Paper) -> Bool {
  square_millimetres = paper.long_side * paper.short_side
  is_fewest(@copy_cost - finishing_cost, 1_000_000, square_millimetres * @terms.print_rate)
}

pub fn Budget.copies_printed(self) -> Int { @sheets * @terms.run }

pub fn Budget.making(self) -> Int { @sheets * @terms.making_cost }

pub fn Budget.printing(self) -> Int { @copies_printed() * @copy_cost }

pub fn Budget.sheet_cost(self) -> Int { @terms.making_cost + @terms.run * @copy_cost }

pub fn Budget.outlay(self) -> Int {
  claim result == @sheets * @sheet_cost()

  @making() + @printing()
}

// What the press gets for a copy, once the shop has kept its discount.
pub fn Budget.net_price(self) -> Int {
  claim result == @gets(@terms.price)

  // The owner never counts on money that the shops keep, and loses less than a penny to rounding.
  spec kept = @terms.price - result
  claim 100 * (kept - 1) < @terms.price * @terms.discount <= 100 * kept
  claim if @terms.discount == 0 { result == @terms.price }

  less_discount(@terms.price, @terms.discount)
}

fn less_discount(price: Price, discount: Discount) -> Int { price * (100 - discount) / 100 }

pub fn Budget.takings(self, copies: Int) -> Int { copies * @net_price() }

pub fn Budget.profit_if_sold_out(self) -> Int {
  claim result == @sheets * (@terms.run * (@gets(@terms.price) - @copy_cost) - @terms.making_cost)

  // The owner is never shown a profit beside a warning, or a loss beside a break-even.
  claim (result >= 0) == (@break_even() is :after(_))

  @takings(@copies_printed()) - @outlay()
}

pub fn Budget.break_even(self) -> BreakEven {
  spec price = @terms.price
  spec net = @gets(price)
  spec spent = @sheets * (@terms.making_cost + @terms.run * @copy_cost)
  spec copy_earns = net > @copy_cost
  spec run_pays = @pays(price, @terms.run)

  // Whatever the discount, a copy that sells for less than it costs to print never breaks even.
  claim if price < @copy_cost { result == :never_at_this_price }

  // What each verdict promises. Just the first is given when selling every copy would pay.
  claim match result {
    // These are the fewest copies that cover the outlay, and that many are printed.
    :after(copies) =>
      copy_earns and run_pays and is_fewest(copies, net, spent) and copies <= @sheets * @terms.run
    // The owner is sent to a longer run, which is the shortest that pays at this price.
    :run_too_short(run) => copy_earns
      and not run_pays
      and run > @terms.run
      and @pays(price, run)
      and @no_shorter_run_pays(price, run)
    // They're sent to a higher price, which is the lowest that can pay, and to its shortest run.
    :price_too_low(needed, run) => copy_earns
      and not run_pays
      and needed > price
      and @pays(needed, run)
      and @no_lower_price_pays(needed)
      and @no_shorter_run_pays(needed, run)
    // Only a discount can leave them with nothing to choose.
    :no_price_pays => copy_earns
      and not run_pays
      and @terms.discount > 0
      and every other: Price, run: PrintRun { not @pays(other, run) }
    // The press gets no more for a copy than it costs to print.
    :never_at_this_price => not copy_earns and not run_pays
  }

  if @net_price() <= @copy_cost { return :never_at_this_price }
  copies = @outlay().ceil_div(@net_price())

  // Every sheet is costed alike, so the series pays just when one sheet's run does.
  prove (@sheets * @terms.run * net >= spent) == run_pays
  prove (copies <= @copies_printed()) == run_pays
  if copies <= @copies_printed() { return :after(copies) }
  needed = @price_needed() else return :no_price_pays
  if @terms.price < needed { return :price_too_low(needed, @run_needed(needed)) }
  :run_too_short(@run_needed(@terms.price))
}

fn Budget.price_needed(self) -> Price? {
  claim match result {
    some(price) => @pays(price, longest_run) and @no_lower_price_pays(price)
    none => every price: Price, run: PrintRun { not @pays(price, run) }
  }

  claim never panics

  net = @copy_cost + @terms.making_cost.ceil_div(longest_run)
  cover = (100 * net).ceil_div(100 - @terms.discount)

  // No run pays unless the press gets `net`, and `cover` is the least that leaves it that.
  prove every price: Price, run: PrintRun { @gets(price) >= net or not @pays(price, run) }
  prove every price: Price { (@gets(price) >= net) == (price >= cover) }
  Price.of(round_up(cover, price_step))
}

fn Budget.run_needed(self, price: Price) -> PrintRun {
  proved require @pays(price, longest_run)
  claim @pays(price, result) and @no_shorter_run_pays(price, result)
  claim never panics

  net = less_discount(price, @terms.discount)
  prove net == @gets(price)
  round_up(@terms.making_cost.ceil_div(net - @copy_cost), run_step)
}

fn round_up(amount: Int, step: Int) -> Int { amount.ceil_div(step) * step }

// The cover price, less the shops' share of it. Any part of a penny goes to the shops.
spec fn Budget.gets(self, price: Int) -> Int { price - (price * @terms.discount).ceil_div(100) }

// Whether selling all of a sheet's run would pay for making and printing it.
spec fn Budget.pays(self, price: Int, run: Int) -> Bool {
  run * @gets(price) >= @terms.making_cost + run * @copy_cost
}

spec fn Budget.no_shorter_run_pays(self, price: Price, run: PrintRun) -> Bool {
  every other: PrintRun { other >= run or not @pays(price, other) }
}

spec fn Budget.no_lower_price_pays(self, price: Price) -> Bool {
  every other: Price, run: PrintRun { other >= price or not @pays(other, run) }
}

// Whether this many payments of `each` reach the goal, and one fewer wouldn't.
spec fn is_fewest(count: Int, each: Int, goal: Int) -> Bool {
  (count - 1) * each < goal <= count * each
}
