// What a series costs, and how many copies pay for it. Money is in pence. Every sheet is made, and
// its whole run is printed, before the first copy is sold.
import ./sheet_design { Paper }

// Folding a copy and giving it a cover costs the same whatever its size.
pub const finishing_cost = 60

pub const shortest_run = 100
pub const longest_run = 6000
pub const run_step = 100

// The copies that are printed of each sheet.
pub type PrintRun = Int where shortest_run <= it <= longest_run and it % run_step == 0

pub const lowest_price = 50
pub const highest_price = 1500
pub const price_step = 10

// What the press gets for a copy.
pub type Price = Int where lowest_price <= it <= highest_price and it % price_step == 0

// The survey, cartography and plates for one sheet, however little park it holds.
pub type MakingCost = Int where 20_000 <= it <= 1_000_000 and it % 10_000 == 0

// The paper and ink for a square metre.
pub type PrintRate = Int where 100 <= it <= 1000 and it % 10 == 0

pub data Terms { run: PrintRun, price: Price, making_cost: MakingCost, print_rate: PrintRate }

pub type BreakEven =
  | after(copies: Int)
  | run_too_short(run_needed: PrintRun)
  | price_too_low(price_needed: Price, run_needed: PrintRun)
  | never_at_this_price

pub type Budget {
  pub readonly sheets: Size,
  pub readonly copy_cost: Int,
  pub readonly terms: Terms,
}
  claim @sheets > 0 and @copy_cost > finishing_cost
  // However dear the series is, there's a price and a run on offer that would pay for it.
  claim longest_run * (highest_price - @copy_cost) >= @terms.making_cost

pub fn Budget.new(sheets: Size, paper: Paper, terms: Terms) -> Budget {
  require sheets > 0
  claim result.sheets == sheets and result.terms == terms and result.is_printed_on(paper)

  Budget { sheets, copy_cost: copy_cost(paper, terms.print_rate), terms }
}

// The printer charges for the margins too, and rounds up to a penny.
fn copy_cost(paper: Paper, rate: PrintRate) -> Int {
  finishing_cost + (paper.long_side * paper.short_side * rate).ceil_div(1_000_000)
}

// Whether a copy costs its finishing, and the fewest pence that pay for all of this paper.
pub spec fn Budget.is_printed_on(self, paper: Paper) -> Bool {
  square_millimetres = paper.long_side * paper.short_side
  is_fewest(@copy_cost - finishing_cost, 1_000_000, square_millimetres * @terms.print_rate)
}

pub fn Budget.copies_printed(self) -> Int { @sheets * @terms.run }

pub fn Budget.making(self) -> Int { @sheets * @terms.making_cost }

pub fn Budget.printing(self) -> Int { @copies_printed() * @copy_cost }

pub fn Budget.sheet_cost(self) -> Int { @terms.making_cost + @terms.run * @copy_cost }

pub fn Budget.outlay(self) -> Int {
  claim result == @sheets * @sheet_cost()

  @making() + @printing()
}

pub fn Budget.takings(self, copies: Int) -> Int { copies * @terms.price }

pub fn Budget.profit_if_sold_out(self) -> Int {
  claim result == @sheets * (@terms.run * (@terms.price - @copy_cost) - @terms.making_cost)

  // The owner is never shown a profit beside a warning, or a loss beside a break-even.
  claim (result >= 0) == (@break_even() is :after(_))

  @takings(@copies_printed()) - @outlay()
}

pub fn Budget.break_even(self) -> BreakEven {
  spec price = @terms.price
  spec spent = @sheets * (@terms.making_cost + @terms.run * @copy_cost)
  claim (result == :never_at_this_price) == (price <= @copy_cost)
  claim match result {
    :after(copies) => is_fewest(copies, price, spent) and copies <= @sheets * @terms.run
    :run_too_short(run) => @no_shorter_run_pays(price, run)
    :price_too_low(needed, run) =>
      needed > price and @no_lower_price_pays(needed) and @no_shorter_run_pays(needed, run)
    :never_at_this_price => true
  }

  // The owner is told that the series breaks even just when selling every copy would pay for it.
  claim (result is :after(_)) == (@sheets * @terms.run * price >= spent)

  // What they're advised to choose passes the very test that the verdict goes by.
  claim (result is :after(_)) == @pays(price, @terms.run)
  claim if result is :run_too_short(run) { @pays(price, run) }
  claim if result is :price_too_low(needed, run) { @pays(needed, run) }

  // They aren't sent to a run that's no longer than the one that has just fallen short.
  claim if result is :run_too_short(run) { run > @terms.run }

  if @terms.price <= @copy_cost { return :never_at_this_price }
  copies = @outlay().ceil_div(@terms.price)
  if copies <= @copies_printed() { return :after(copies) }
  needed = @price_needed()
  if @terms.price < needed { return :price_too_low(needed, @run_needed(needed)) }
  :run_too_short(@run_needed(@terms.price))
}

fn Budget.price_needed(self) -> Price {
  claim @pays(result, longest_run) and @no_lower_price_pays(result)
  claim never panics

  round_up(@copy_cost + @terms.making_cost.ceil_div(longest_run), price_step)
}

fn Budget.run_needed(self, price: Price) -> PrintRun {
  proved require @pays(price, longest_run)
  claim @pays(price, result) and @no_shorter_run_pays(price, result)
  claim never panics

  round_up(@terms.making_cost.ceil_div(price - @copy_cost), run_step)
}

fn round_up(amount: Int, step: Int) -> Int { amount.ceil_div(step) * step }

// Whether selling all of a sheet's run would pay for making and printing it.
spec fn Budget.pays(self, price: Int, run: Int) -> Bool {
  run * price >= @terms.making_cost + run * @copy_cost
}

spec fn Budget.no_shorter_run_pays(self, price: Price, run: PrintRun) -> Bool {
  every other: PrintRun { other >= run or not @pays(price, other) }
}

spec fn Budget.no_lower_price_pays(self, price: Price) -> Bool {
  every other: Price, run: PrintRun { other >= price or not @pays(other, run) }
}

// Whether this many payments of `each` reach the goal, and one fewer wouldn't.
spec fn is_fewest(count: Int, each: Int, goal: Int) -> Bool {
  (count - 1) * each < goal <= count * each
}
