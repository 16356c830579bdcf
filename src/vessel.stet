// An air vessel at a joint. The water that doesn't leave the joint goes into it, and squeezes its
// air.
import ./joints { Joint, Linear }
import ./pipeline { AirVessel }

const tolerance = 1e-12
const newton_tries = 10  // It can circle where the valve stops flowing, so bisection takes over.

// The series leave out the fourth power of the air's change, which up to here is within
// `tolerance`.
const max_series_change = 1e-3

// A `pressure` here is absolute, in meters of water, and a volume is in m³.
pub type Vessel {
  vacuum_head: F64,  // The head at which the air would have no pressure at all.
  exponent: F64,
  pressure_series: Series,
  mean_series: Series,  // For `mean_pressure`.
  steady_pressure: F64,
  steady_air: F64,
  pressure: F64,
  air: F64,
  pub readonly most_air: F64,
}

// When the air's volume grows by a share x, a pressure grows by the share ax + bx² + cx³ + dx⁴ +
// ex⁵.
data Series { a: F64, b: F64, c: F64, d: F64, e: F64 }

// Returns the binomial series for (1 + x)^power - 1.
fn Series.binomial(power: F64) -> Series {
  b = power * (power - 1.0) / 2.0
  c = b * (power - 2.0) / 3.0
  d = c * (power - 3.0) / 4.0
  Series { a: power, b, c, d, e: d * (power - 4.0) / 5.0 }
}

// Returns the series for the mean of this one, from 0 to x.
fn Series.mean(self) -> Series {
  Series { a: @a / 2.0, b: @b / 3.0, c: @c / 4.0, d: @d / 5.0, e: @e / 6.0 }
}

// Each step waits for the last, so the terms are grouped to be worked out side by side.
inline fn Series.apply(self, pressure: F64, x: F64) -> F64 {
  square = x * x
  high_terms = square.mul_add(@e, x.mul_add(@d, @c))
  (pressure * x).mul_add(square.mul_add(high_terms, x.mul_add(@b, @a)), pressure)
}

pub data InVacuum {}

InVacuum is Shown {
  fn text(self) -> LogLine {
    "an air vessel is so high that the steady flow leaves it in a vacuum"
  }
}

pub fn Vessel.new(given: AirVessel, steady_head: F64, vacuum_head: F64) -> Vessel {
  pressure = steady_head - vacuum_head
  if not pressure > 0.0 { fail InVacuum {} }
  air = given.air_l / 1000.0
  pressure_series = Series.binomial(-given.gas_exponent)
  Vessel {
    vacuum_head,
    exponent: given.gas_exponent,
    pressure_series,
    mean_series: pressure_series.mean(),
    steady_pressure: pressure,
    steady_air: air,
    pressure,
    air,
    most_air: air,
  }
}

// Returns (e^x - 1) / x, which is 1 at 0.
fn growth(x: F64) -> F64 {
  if x == 0.0 { 1.0 } else { x.expm1() / x }
}

// Returns the air's mean pressure while its volume is multiplied by `ratio`. The pipe sees this for
// the whole step, so the work that the water does is exactly the energy that the air gains. With
// the usual trapezoid rule, a small vessel makes energy, and its waves grow without end.
fn Vessel.mean_pressure(self, ratio: F64) -> F64 {
  if ratio == 1.0 { return @pressure }
  logarithm = ratio.ln()
  @pressure * growth((1.0 - @exponent) * logarithm) * logarithm / (ratio - 1.0)
}

// Returns the ratio by which the air's volume changes in a step, and the joint's head meanwhile.
// `excess` rises with the ratio, so there's just one answer, which stays between `low` and `high`.
fn Vessel.solve(self, joint: Joint, time_step: F64) -> (F64, F64) {
  var ratio = 1.0, low = 0.0, high = F64.infinity(), tries = 0
  loop {
    pressure = @mean_pressure(ratio)
    head = @vacuum_head + pressure
    excess = @air * (ratio - 1.0) + time_step * joint.surplus(head)
    pressure_slope = -0.5 * @exponent * pressure / ratio  // This is close enough to steer by.
    change = -excess / (@air + time_step * joint.surplus_slope(head) * pressure_slope)
    if change.is_nan() { return (change, change) }  // The run then fails as out of range.
    if min(change.abs(), high - low) <= tolerance * ratio { return (ratio, head) }

    if excess < 0.0 { low = ratio } else { high = ratio }
    ratio = if tries < newton_tries and low < ratio + change < high {
      ratio + change
    } else {
      min(0.5 * (low + high), 2.0 * ratio)
    }

    tries += 1
  }
}

// Takes one time step of any size, and returns the joint's head.
pub fn Vessel.step_by_search(edit self, joint: Joint, time_step: F64) -> F64 {
  (ratio, head) = @solve(joint, time_step)
  @air *= ratio
  @pressure = @steady_pressure * (@steady_air / @air).pow(@exponent)
  @most_air = max(@most_air, @air)
  head
}

// Returns the share by which the air's volume grows in a step, or none unless that's small. With
// the mean pressure as a series, `excess` is 0 where x = guess + px² + qx³, which this inverts.
inline fn Vessel.small_change(self, joint: Linear, time_step: F64) -> F64? {
  leak = time_step * joint.conductance
  room = 1.0 / (-leak * @mean_series.a).mul_add(@pressure, @air)
  guess = (-time_step).mul_add(joint.inflow, leak.mul_add(@pressure, leak * @vacuum_head)) * room
  if not guess.abs() <= max_series_change { return none }

  p = leak * @mean_series.b * @pressure * room
  q = leak * @mean_series.c * @pressure * room
  (guess * guess).mul_add((p + p).mul_add(p, q).mul_add(guess, p), guess)
}

// Takes one time step, and returns the joint's head. Nearly every step is small enough for a
// series.
pub inline fn Vessel.step(edit self, joint: Joint, time_step: F64) -> F64 {
  linear = joint.linear() else return @step_by_search(joint, time_step)
  change = @small_change(linear, time_step) else return @step_by_search(joint, time_step)
  head = @vacuum_head + @mean_series.apply(@pressure, change)
  @pressure = @pressure_series.apply(@pressure, change)
  @air = @air.mul_add(change, @air)
  @most_air = max(@most_air, @air)
  head
}
