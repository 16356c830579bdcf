// What both kinds of plot draw for a run: its pressures in bar, at every point of the route.
import ./axis { Axis }
import ./pipeline { Bar }
import ./verdict { Run }
import ./water

// These are in the order that they're drawn, so that the pressures are on top.
pub table Curve | symbol: u8 | title: Str {
  vapor         | '~'        | "vapor pressure"
  minimum       | '-'        | "lower limit"
  maximum       | '='        | "upper limit"
  lowest        | 'v'        | "lowest"
  highest       | '^'        | "highest"
}

pub fn Curve.values(self, run: Run) -> List<F64> {
  claim result.size == run.points.size
  claim every index, point in run.points {
    (self != :highest or result[index] == water.to_float(point.highest))
      and (self != :lowest or result[index] == water.to_float(point.lowest))
  }

  // The limits that are drawn at a point are that point's own.
  claim every index, limits in run.limits {
    (self != :maximum or result[index] == water.to_float(limits.max_allowed))
      and (self != :minimum or result[index] == water.to_float(limits.min_allowed))
  }

  List.filled_by(run.points.size, index => water.to_float(match self {
    :vapor => run.vapor_pressure
    :minimum => run.limits[index].min_allowed
    :maximum => run.limits[index].max_allowed
    :lowest => run.points[index].lowest
    :highest => run.points[index].highest
  }))
}

// Whether this curve is where it mustn't be at a point.
pub fn Curve.breaches(self, run: Run, index: Size) -> Bool {
  (point, limits) = (run.points[index], run.limits[index])
  match self {
    :highest => point.highest > limits.max_allowed
    :lowest => point.lowest < limits.min_allowed or point.lowest <= run.vapor_pressure
    :vapor | :minimum | :maximum => false
  }
}

// A plot has a breach exactly when the verdict finds a fault in the pressures.
pub proof fn breaches_match_the_verdict(run: Run) {
  claim (verdict.is_within_limits(run) and not verdict.vaporizes(run))
    == every index in 0..run.points.size {
      not Curve.highest.breaches(run, index) and not Curve.lowest.breaches(run, index)
    }
}

pub fn axis_for(values: [F64], max_steps: Int) -> Axis {
  (some(low), some(high)) = (values.min(), values.max()) else panic("a route has points")
  axis.covering(low, high, max_steps)
}

// Whether this curve is left off at a point, in a plot that's asked to end at `top_bar`.
pub fn Curve.is_left_off(self, run: Run, index: Size, top_bar: Bar?) -> Bool {
  top = top_bar else return false
  match self {
    :minimum => run.limits[index].min_allowed > top
    :maximum => run.limits[index].max_allowed > top
    :vapor | :lowest | :highest => false
  }
}

// Returns the sentence for a plot that leaves a limit off.
pub fn left_off_notice(run: Run, top_bar: Bar?) -> Text? {
  claim (result is not none)
    == any index in 0..run.limits.size { Curve.maximum.is_left_off(run, index, top_bar) }

  top = try top_bar
  if not run.limits.any(limits => limits.max_allowed > top) { return none }
  "Limits above {top.text().without_trailing_zeros()} bar aren't shown."
}

// Returns the pressure that a scale has to reach. That's `top`, unless it would hide a peak.
fn scale_end(run: Run, top: Bar) -> Bar {
  // However low the top is, no peak is cut off.
  claim every point in run.points { point.highest <= result }

  // It goes past the top only as far as something that has to be drawn.
  claim result >= max(top, run.vapor_pressure)
  claim result == top
    or result == run.vapor_pressure
    or any point in run.points { result == point.highest }

  var end = max(top, run.vapor_pressure)
  for point in run.points { end = max(end, point.highest) }
  end
}

const half_a_pascal = 0.5e-5

pub fn pressure_axis(run: Run, top_bar: Bar?, max_steps: Int) -> Axis {
  values = Curve.all.flat_map(curve => curve.values(run))
  top = top_bar else return axis_for(values, max_steps)
  low = values.min() else panic("a route has points")

  // Ticks are whole pascals, so this rounds up to the same one. Without it, a top that's exactly on
  // a tick could get the next, since 0.14 / 0.02 is just over 7 in floats.
  high = water.to_float(scale_end(run, top)) - half_a_pascal
  axis.covering(low, max(low, high), max_steps)
}
