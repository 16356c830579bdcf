// An air vessel at a joint. The water that doesn't leave the joint goes into it, and squeezes its
// air.
import ./joints { Joint }
import ./pipeline { AirVessel }

const tolerance = 1e-12
const newton_tries = 10  // It can circle where the valve stops flowing, so bisection takes over.

// A `pressure` here is absolute, in meters of water, and a volume is in m³.
pub type Vessel {
  vacuum_head: F64,  // The head at which the air would have no pressure at all.
  exponent: F64,
  steady_pressure: F64,
  steady_air: F64,
  pressure: F64,
  air: F64,
  inflow: F64 = 0.0,
  pub readonly most_air: F64,
}

pub data InVacuum {}

InVacuum is Shown {
  fn text(self) -> LogLine {
    "an air vessel is so high that the steady flow leaves it in a vacuum"
  }
}

pub fn Vessel.new(given: AirVessel, steady_head: F64, vacuum_head: F64) -> Vessel {
  pressure = steady_head - vacuum_head
  if not pressure > 0.0 { fail InVacuum {} }
  air = given.air_l / 1000.0
  Vessel {
    vacuum_head,
    exponent: given.gas_exponent,
    steady_pressure: pressure,
    steady_air: air,
    pressure,
    air,
    most_air: air,
  }
}

// Returns the volume of water that it takes in for each meter that the head rises, in a small
// swing.
pub fn Vessel.capacity(self) -> F64 { @air / (@exponent * @pressure) }

fn Vessel.air_at(self, pressure: F64) -> F64 {
  @steady_air * (@steady_pressure / pressure).pow(1.0 / @exponent)
}

// Returns the pressure and the air's volume at which the gas law agrees with the water that comes
// in. `excess` falls as the pressure rises, so there's just one, and it's between `low` and `high`.
fn Vessel.solve(self, joint: Joint, time_step: F64) -> (F64, F64) {
  half_step = 0.5 * time_step
  var pressure = @pressure, air = @air, low = 0.0, high = F64.infinity(), tries = 0
  loop {
    head = @vacuum_head + pressure
    excess = air - @air + half_step * (@inflow + joint.surplus(head))
    slope = half_step * joint.surplus_slope(head) - air / (@exponent * pressure)
    change = -excess / slope
    if change.is_nan() { return (change, change) }  // The run then fails as out of range.
    if min(change.abs(), high - low) <= tolerance * pressure { return (pressure, air) }

    if excess > 0.0 { low = pressure } else { high = pressure }
    pressure = if tries < newton_tries and low < pressure + change < high {
      pressure + change
    } else {
      min(0.5 * (low + high), 2.0 * pressure)
    }

    air = @air_at(pressure)
    tries += 1
  }
}

// Takes one time step, and returns the joint's head.
pub fn Vessel.step(edit self, joint: Joint, time_step: F64) -> F64 {
  (@pressure, @air) = @solve(joint, time_step)
  head = @vacuum_head + @pressure
  @inflow = joint.surplus(head)
  @most_air = max(@most_air, @air)
  head
}
