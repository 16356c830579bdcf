import ./verdict { Limits, Point }

// A run of one point that's allowed 0 to 40 bar. Its pressures are in pascals.
fn run_between(vapor: Int, peak: Int) -> Run {
  Run {
    closing_time: 3.0,
    vapor_pressure: Bar.units(vapor),
    points: [Point { lowest: 0, highest: Bar.units(peak) }],
    limits: Frozen.of([Limits { min_allowed: 0, max_allowed: 40 }]),
    vessels: [],
  }
}

// Finds the finest scale over a range in whole pascals, and returns its step and its last tick.
fn plain_scale(low: Int, high: Int, max_steps: Int) -> (Int, Int) {
  var power = 1000
  loop {
    for step in [power, 2 * power, 5 * power] {
      last = high.ceil_div(step)
      if last - low.floor_div(step) <= max_steps { return (step, last) }
    }

    power *= 10
  }
}

fn expect_plain_scale(vapor: Int, peak: Int, top: Int) {
  max_steps = each(9, 19)
  found = pressure_axis(run_between(vapor, peak), Bar.units(top), max_steps)
  (step, last) = plain_scale(vapor, max(top, peak), max_steps)
  expect (found.step, found.first, found.last) == (F64(step) / 1e5, vapor.floor_div(step), last)
}

test "a scale ends at the top or the peak, rounded up to a tick" (top: u32, peak: u32) {
  expect_plain_scale(-98_986, Int(peak), 1 + Int(top))
}

test "a top that's on a tick ends the scale, and one a pascal higher doesn't" {
  top = each(1..=60) * each(1000, 10_000, 100_000) + each(0, 1)
  expect_plain_scale(each(-98_986, -500), 1, top)
}

test "the notice gives the top without trailing zeros" {
  (top, written): (Bar, Str) = each((10, "10"), (12.6, "12.6"), (0.00001, "0.00001"))
  expect left_off_notice(run_between(-98_986, 1), top) == "Limits above {written} bar aren't shown."
}
