// A plot's scale, which starts and ends on round numbers.

// It has a tick at each multiple of `step`, from the `first` to the `last`.
pub data Axis { step: F64, places: Int, first: Int, last: Int }

// Returns the finest axis that covers the range in `max_steps`, by steps of 1, 2 or 5 times a power
// of ten.
pub fn covering(low: F64, high: F64, max_steps: Int) -> Axis {
  require low.is_finite(), high.is_finite(), low <= high, max_steps >= 2

  claim F64(result.first) <= low / result.step and high / result.step <= F64(result.last)
  claim 1 <= result.last - result.first <= max_steps

  var exponent = -2
  loop {
    for digit in [1, 2, 5] {
      step = F64.from_decimal(digit, exponent)
      first = (low / step).floor().to_int(-1 << 50, 1 << 50) else continue
      last = (high / step).ceil().to_int(-1 << 50, 1 << 50) else continue
      if last - first <= max_steps {
        return Axis { step, places: max(-exponent, 0), first, last: max(last, first + 1) }
      }
    }

    exponent += 1
  }
}

pub fn Axis.steps(self) -> Int { @last - @first }

pub fn Axis.value(self, tick: Int) -> F64 { F64(tick) * @step }

pub fn Axis.label(self, tick: Int) -> Text { @value(tick).to_fixed(@places) }

// Returns how far along the axis a value is, from 0 to 1.
pub fn Axis.share(self, value: F64) -> F64 { (value / @step - F64(@first)) / F64(@steps()) }

expect covering(-0.99, 11.0, 16) == Axis { step: 1.0, places: 0, first: -1, last: 11 }
expect covering(0.0, 0.7, 5).label(3) == "0.6"

test "an axis covers its range, even an empty one" (a: i32, b: i32, power: i8) {
  scale = (10.0).powi(power)
  (low, high) = (F64(min(a, b)) * scale, F64(max(a, b)) * scale)
  axis = covering(low, high, 6)
  expect 1 <= axis.steps() <= 6
  expect 0.0 <= axis.share(low) <= axis.share(high) <= 1.0
}
