// What the two line charts share: their size, and where numbers fall on their axes.

pub const width = 520
pub const height = 244

// The edges of the area inside the axes.
pub const left = 48.0
pub const right = 492.0
pub const top = 23.0
pub const bottom = 220.0

// An axis that starts at zero, and has a tick at every multiple of `tick`.
pub data Axis { end: Int, tick: Int } where tick > 0

// The shortest axis that reaches `most` in no more than `ticks` round steps.
pub fn Axis.new(most: Int, ticks: Int) -> Axis {
  require most > 0 and ticks > 0

  var power = 1
  loop {
    for tick in [power, 2 * power, 5 * power] {
      if tick * ticks >= most { return Axis { end: most.ceil_div(tick) * tick, tick } }
    }

    power *= 10
  }
}

pub fn Axis.ticks(self) -> List<Int> { List.filled_by(@end / @tick + 1, at => at * @tick) }

pub fn Axis.x(self, amount: Int) -> F64 { left + (right - left) * F64(amount) / F64(@end) }

pub fn Axis.y(self, amount: Int) -> F64 { bottom - (bottom - top) * F64(amount) / F64(@end) }

expect Axis(1, 5).ticks() == [0, 1]
expect Axis(16, 5).ticks() == [0, 5, 10, 15, 20]
expect Axis(1000, 5) == Axis { end: 1000, tick: 200 }
