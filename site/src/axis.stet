// One axis of a chart.

pub data Axis { low: F64, high: F64 }

// How far along the axis a value is, from 0 to 100.
pub fn Axis.percent(self, value: F64) -> F64 { (value - @low) * 100.0 / (@high - @low) }

// Returns round numbers along the axis, which cut it into about six parts at most.
pub fn Axis.ticks(self) -> List<F64> {
  step = round_up((@high - @low) / 6.0)
  var ticks = List<F64>(), count = (@low / step).ceil()
  while count * step <= @high {
    ticks.push(count * step)
    count += 1.0
  }

  ticks
}

// Returns the first of 0.1, 0.2, 0.5, 1, 2, 5, 10 and so on that's no less than `value`.
pub fn round_up(value: F64) -> F64 {
  var power = 0.1
  loop {
    for digit in [1.0, 2.0, 5.0] {
      if digit * power >= value { return digit * power }
    }

    power *= 10.0
  }
}

// Writes a tick's label or a coordinate, without a float's stray digits.
pub fn short(value: F64) -> Text { value.to_fixed(2).without_trailing_zeros() }

expect round_up(0.0) == 0.1 and round_up(2.0) == 2.0 and round_up(51.0) == 100.0
expect Axis { low: 985.0, high: 1115.0 }.ticks() == [1000.0, 1050.0, 1100.0]
expect Axis { low: 0.0, high: 0.7 }.ticks().map(short) == ["0", "0.2", "0.4", "0.6"]
