// A park is a set of hectares, which are squares of 100 metres. They're kept as running totals, so
// that any rectangle can be measured in a few steps, however large it is.
import ./ground { Rect }

pub const hectare_side = 100

// `totals[row][column]` counts the park's hectares that are north and west of that corner.
pub type Park { columns: Size, rows: Size, totals: List<List<Int>> }
  claim @totals.size == @rows + 1
  claim every line in @totals { line.size == @columns + 1 }
  claim every row in 0..@rows {
    every column in 0..@columns { hectare(@totals[row], @totals[row + 1], column) >= 0 }
  }

// This is 1 if the hectare between two lines of totals is park, and otherwise 0.
spec fn hectare(above: [Int], below: [Int], column: Int) -> Int {
  below[column + 1] - below[column] - above[column + 1] + above[column]
}

// `is_park` has a row of hectares for each 100 metres, from north to south.
pub fn Park.new(columns: Size, is_park: [List<Bool>]) -> Park {
  require is_park.all(row => row.size == columns)
  claim result.rows == is_park.size and result.columns == columns
  claim every row in 0..is_park.size {
    every column in 0..columns { result.has_hectare(column, row) == is_park[row][column] }
  }

  var totals: List<List<Int>> = [List.filled(columns + 1, 0)]
  for row, hectares in is_park { totals.push(next_totals(totals[row], hectares)) }

  Park { columns, rows: is_park.size, totals }
}

fn next_totals(above: [Int], is_park: [Bool]) -> List<Int> {
  require above.size == is_park.size + 1
  claim result.size == above.size
  claim every column in 0..is_park.size {
    hectare(above, result, column) == if is_park[column] { 1 } else { 0 }
  }

  var below: List<Int> = [above[0]], in_row = 0
  for column, is_in in is_park {
    if is_in { in_row += 1 }
    below.push(above[column + 1] + in_row)
  }

  below
}

spec fn Park.has_hectare(self, column: Int, row: Int) -> Bool {
  0 <= column < @columns
    and 0 <= row < @rows
    and hectare(@totals[row], @totals[row + 1], column) > 0
}

// Whether this square metre is in the park.
pub spec fn Park.has(self, x: Int, y: Int) -> Bool {
  x >= 0 and y >= 0 and @has_hectare(x / hectare_side, y / hectare_side)
}

pub fn Park.bounds(self) -> Rect {
  Rect { left: 0, top: 0, right: @columns * hectare_side, bottom: @rows * hectare_side }
}

// Whether any of the park, however little, is in the rectangle.
pub fn Park.touches(self, rect: Rect) -> Bool {
  claim every x: Int, y: Int {
    if @has(x, y) and rect.has(x, y) { result }
  }

  claim if result {
    any x: Int, y: Int { @has(x, y) and rect.has(x, y) }
  }

  inside = rect.intersection(@bounds())
  if inside.is_empty() { return false }
  (left, right) = (inside.left / hectare_side, (inside.right - 1) / hectare_side + 1)
  (top, bottom) = (inside.top / hectare_side, (inside.bottom - 1) / hectare_side + 1)
  prove every x: Int, y: Int {
    if @has(x, y) and rect.has(x, y) { @counted(left, top, right, bottom) > 0 }
  } by {
    counts_each_hectare(self, Rect { left, top, right, bottom }, x / hectare_side, y / hectare_side)
  }

  prove if every x: Int, y: Int { not (@has(x, y) and rect.has(x, y)) } {
    @counted(left, top, right, bottom) == 0
  } by {
    prove every row in top..bottom {
      every column in left..right { not @has_hectare(column, row) }
    } by {
      (x, y) = (max(inside.left, column * hectare_side), max(inside.top, row * hectare_side))
      prove rect.has(x, y) and x / hectare_side == column and y / hectare_side == row
      prove not @has(x, y)
    }

    counts_nothing_else(self, left, top, right, bottom)
  }

  @totals[bottom][right] - @totals[bottom][left] > @totals[top][right] - @totals[top][left]
}

// The square metres of park in the rectangle.
pub fn Park.area_in(self, rect: Rect) -> Int {
  inside = rect.intersection(@bounds())
  if inside.is_empty() { return 0 }
  Rect { left, top, right, bottom } = inside
  @area_to(right, bottom) - @area_to(left, bottom) - @area_to(right, top) + @area_to(left, top)
}

// The square metres of park that are north and west of a point. That grows evenly across a hectare,
// so a weighted sum of the totals at its corners is exact.
fn Park.area_to(self, x: Int, y: Int) -> Int {
  (column, row) = (min(x / hectare_side, @columns - 1), min(y / hectare_side, @rows - 1))
  (across, down) = (x - column * hectare_side, y - row * hectare_side)
  above = blend(@totals[row][column], @totals[row][column + 1], across)
  below = blend(@totals[row + 1][column], @totals[row + 1][column + 1], across)
  blend(above, below, down)
}

fn blend(near: Int, far: Int, metres: Int) -> Int { near * (hectare_side - metres) + far * metres }

// Why the four corners of a block are enough: it counts at least each of its rows, and a row counts
// at least each of its hectares. A block's sides are in hectares.

proof fn counts_each_hectare(park: Park, block: Rect, column: Int, row: Int) {
  require 0 <= block.left <= column < block.right <= park.columns
  require 0 <= block.top <= row < block.bottom <= park.rows
  require park.has_hectare(column, row)
  claim park.counted(block.left, block.top, block.right, block.bottom) > 0

  block_is_not_negative(park, block.left, block.top, block.right, row)
  block_is_not_negative(park, block.left, row + 1, block.right, block.bottom)
}

proof fn block_is_not_negative(park: Park, left: Int, top: Int, right: Int, bottom: Int) {
  require 0 <= left <= right <= park.columns and 0 <= top <= bottom <= park.rows
  claim park.counted(left, top, right, bottom) >= 0

  if top < bottom { block_is_not_negative(park, left, top, right, bottom - 1) }
}

proof fn counts_nothing_else(park: Park, left: Int, top: Int, right: Int, bottom: Int) {
  require 0 <= left <= right <= park.columns and 0 <= top <= bottom <= park.rows
  require every row in top..bottom {
    every column in left..right { not park.has_hectare(column, row) }
  }

  claim park.counted(left, top, right, bottom) == 0
  decreases right + bottom

  if top < bottom and left < right {
    counts_nothing_else(park, left, top, right, bottom - 1)
    counts_nothing_else(park, left, bottom - 1, right - 1, bottom)
  }
}

spec fn Park.counted(self, left: Int, top: Int, right: Int, bottom: Int) -> Int {
  @totals[bottom][right] - @totals[bottom][left] - @totals[top][right] + @totals[top][left]
}
