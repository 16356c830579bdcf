// An air vessel at a joint. The water that doesn't leave the joint goes into it, and squeezes its
// air.
import ./joints { Joint }
import ./pipeline { AirVessel }

const tolerance = 1e-12
const newton_tries = 10  // It can circle where the valve stops flowing, so bisection takes over.

// A `pressure` here is absolute, in meters of water, and a volume is in m³.
pub type Vessel {
  vacuum_head: F64,  // The head at which the air would have no pressure at all.
  exponent: F64,
  steady_pressure: F64,
  steady_air: F64,
  pressure: F64,
  air: F64,
  pub readonly most_air: F64,
}

pub data InVacuum {}

InVacuum is Shown {
  fn text(self) -> LogLine {
    "an air vessel is so high that the steady flow leaves it in a vacuum"
  }
}

pub fn Vessel.new(given: AirVessel, steady_head: F64, vacuum_head: F64) -> Vessel {
  pressure = steady_head - vacuum_head
  if not pressure > 0.0 { fail InVacuum {} }
  air = given.air_l / 1000.0
  Vessel {
    vacuum_head,
    exponent: given.gas_exponent,
    steady_pressure: pressure,
    steady_air: air,
    pressure,
    air,
    most_air: air,
  }
}

// Returns (e^x - 1) / x, which is 1 at 0.
fn growth(x: F64) -> F64 {
  if x == 0.0 { 1.0 } else { x.expm1() / x }
}

// Returns the air's mean pressure while its volume is multiplied by `ratio`. The pipe sees this for
// the whole step, so the work that the water does is exactly the energy that the air gains. With
// the usual trapezoid rule, a small vessel makes energy, and its waves grow without end.
fn Vessel.mean_pressure(self, ratio: F64) -> F64 {
  if ratio == 1.0 { return @pressure }
  logarithm = ratio.ln()
  @pressure * growth((1.0 - @exponent) * logarithm) * logarithm / (ratio - 1.0)
}

// Returns the ratio by which the air's volume changes in a step, and the joint's head meanwhile.
// `excess` rises with the ratio, so there's just one answer, which stays between `low` and `high`.
fn Vessel.solve(self, joint: Joint, time_step: F64) -> (F64, F64) {
  var ratio = 1.0, low = 0.0, high = F64.infinity(), tries = 0
  loop {
    pressure = @mean_pressure(ratio)
    head = @vacuum_head + pressure
    excess = @air * (ratio - 1.0) + time_step * joint.surplus(head)
    pressure_slope = -0.5 * @exponent * pressure / ratio  // This is close enough to steer by.
    change = -excess / (@air + time_step * joint.surplus_slope(head) * pressure_slope)
    if change.is_nan() { return (change, change) }  // The run then fails as out of range.
    if min(change.abs(), high - low) <= tolerance * ratio { return (ratio, head) }

    if excess < 0.0 { low = ratio } else { high = ratio }
    ratio = if tries < newton_tries and low < ratio + change < high {
      ratio + change
    } else {
      min(0.5 * (low + high), 2.0 * ratio)
    }

    tries += 1
  }
}

// Takes one time step, and returns the joint's head.
pub fn Vessel.step(edit self, joint: Joint, time_step: F64) -> F64 {
  (ratio, head) = @solve(joint, time_step)
  @air *= ratio
  @pressure = @steady_pressure * (@steady_air / @air).pow(@exponent)
  @most_air = max(@most_air, @air)
  head
}
