// What a series costs, and how many copies pay for it. Money is in pence. Every sheet is made, and
// its whole run is printed, before the first copy is sold.
import ./sheet_design { Paper }

// Folding a copy and giving it a cover costs the same whatever its size.
pub const finishing_cost = 60

// The copies that are printed of each sheet.
pub type PrintRun = Int where 100 <= it <= 6000 and it % 100 == 0

// What the press gets for a copy.
pub type Price = Int where 50 <= it <= 1500 and it % 10 == 0

// The survey, cartography and plates for one sheet, however little park it holds.
pub type MakingCost = Int where 20_000 <= it <= 1_000_000 and it % 10_000 == 0

// The paper and ink for a square metre.
pub type PrintRate = Int where 100 <= it <= 1000 and it % 10 == 0

pub data Terms { run: PrintRun, price: Price, making_cost: MakingCost, print_rate: PrintRate }

pub type BreakEven = after(copies: Int) | run_too_short(run_needed: Int) | never_at_this_price

pub data Budget { sheets: Size, copy_cost: Int, terms: Terms } where sheets > 0 and copy_cost > 0

pub fn Budget.new(sheets: Size, paper: Paper, terms: Terms) -> Budget {
  require sheets > 0
  claim result.sheets == sheets and result.terms == terms and result.is_printed_on(paper)

  Budget { sheets, copy_cost: copy_cost(paper, terms.print_rate), terms }
}

// The printer charges for the margins too, and rounds up to a penny.
fn copy_cost(paper: Paper, rate: PrintRate) -> Int {
  finishing_cost + (paper.long_side * paper.short_side * rate).ceil_div(1_000_000)
}

// Whether a copy costs its finishing, and the fewest pence that pay for all of this paper.
pub spec fn Budget.is_printed_on(self, paper: Paper) -> Bool {
  square_millimetres = paper.long_side * paper.short_side
  is_fewest(@copy_cost - finishing_cost, 1_000_000, square_millimetres * @terms.print_rate)
}

pub fn Budget.copies_printed(self) -> Int { @sheets * @terms.run }

pub fn Budget.making(self) -> Int { @sheets * @terms.making_cost }

pub fn Budget.printing(self) -> Int { @copies_printed() * @copy_cost }

pub fn Budget.sheet_cost(self) -> Int { @terms.making_cost + @terms.run * @copy_cost }

pub fn Budget.outlay(self) -> Int {
  claim result == @sheets * @sheet_cost()

  @making() + @printing()
}

pub fn Budget.takings(self, copies: Int) -> Int { copies * @terms.price }

pub fn Budget.profit_if_sold_out(self) -> Int {
  claim result == @sheets * (@terms.run * (@terms.price - @copy_cost) - @terms.making_cost)

  // The owner is never shown a profit beside a warning, or a loss beside a break-even.
  claim (result >= 0) == (@break_even() is :after(_))

  @takings(@copies_printed()) - @outlay()
}

pub fn Budget.break_even(self) -> BreakEven {
  spec price = @terms.price
  spec spent = @sheets * (@terms.making_cost + @terms.run * @copy_cost)
  claim (result == :never_at_this_price) == (price <= @copy_cost)
  claim match result {
    :after(copies) => is_fewest(copies, price, spent) and copies <= @sheets * @terms.run
    :run_too_short(run) => is_fewest(run, price - @copy_cost, @terms.making_cost)
    :never_at_this_price => true
  }

  // The owner is told that the series breaks even just when selling every copy would pay for it.
  claim (result is :after(_)) == (@sheets * @terms.run * price >= spent)

  // They aren't sent to a run that's no longer than the one that has just fallen short.
  claim if result is :run_too_short(run) { run > @terms.run }

  surplus = @terms.price - @copy_cost
  if surplus <= 0 { return :never_at_this_price }
  copies = @outlay().ceil_div(@terms.price)
  if copies <= @copies_printed() { return :after(copies) }
  :run_too_short(@terms.making_cost.ceil_div(surplus))
}

// Whether this many payments of `each` reach the goal, and one fewer wouldn't.
spec fn is_fewest(count: Int, each: Int, goal: Int) -> Bool {
  (count - 1) * each < goal <= count * each
}
