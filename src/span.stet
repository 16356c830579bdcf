// A range of numbers in each lane of a vector.
import ./tiling { Row, lanes }

pub data Span { low: Row, high: Row }

pub fn Span.empty() -> Span {
  Span { low: [F64.infinity(); lanes], high: [-F64.infinity(); lanes] }
}

// Tests every lane at once, with no branch for each.
pub inline fn in_every_lane(holds: fn(Int) -> Bool) -> Bool {
  var found: u32 = 0
  for k in 0..lanes {
    found |= if holds(k) { u32(1) << k } else { 0 }
  }

  found == (1 << lanes) - 1
}

// It's false if either has a NaN.
pub inline fn Span.is_within(self, outer: Span) -> Bool {
  claim result == every k in 0..lanes { outer.low[k] <= @low[k] and @high[k] <= outer.high[k] }

  in_every_lane(k => (outer.low[k] <= @low[k]) & (@high[k] <= outer.high[k]))
}

// Unlike min and max, each of these is a single instruction, as it doesn't pass on a NaN.
pub inline fn lesser(a: F64, b: F64) -> F64 {
  if a < b { a } else { b }
}

pub inline fn greater(a: F64, b: F64) -> F64 {
  if a > b { a } else { b }
}

// A NaN in `row` changes nothing.
pub inline fn Span.widen(edit self, row: Row) {
  // No sum is left out, and none that was recorded is lost.
  claim every k in 0..lanes {
    not (row[k] < @low[k] or row[k] > @high[k] or old @low[k] < @low[k] or old @high[k] > @high[k])
  }

  for k in 0..lanes {
    @low[k] = lesser(row[k], @low[k])
    @high[k] = greater(row[k], @high[k])
  }
}

pub inline fn Span.narrow(edit self, other: Span) {
  for k in 0..lanes {
    @low[k] = greater(@low[k], other.low[k])
    @high[k] = lesser(@high[k], other.high[k])
  }
}

test "a span with a NaN, or with one lane outside, isn't within another" {
  outer = Span { low: [0.0; lanes], high: [1.0; lanes] }
  expect outer.is_within(outer) and not outer.is_within(Span.empty())
  var span = copy outer
  span.high[each(0..lanes)] = each(1.5, F64.nan())
  expect not span.is_within(outer)
}
