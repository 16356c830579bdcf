// The valve and the air vessels during one run. Unlike other joints, they change as it goes on.
import ./grid
import ./joints { Beyond, Joint }
import ./route { Route }
import ./vessel { Vessel }

pub type Devices {
  route: read Route,
  closing_time: F64,
  open_coefficient: F64,  // The valve's, before it starts to close.
  pub readonly vessels: List<Vessel?>,
}

pub fn Devices.new(route: Route, closing_time: F64) -> Devices {
  valve = route.places.size - 1
  Devices {
    route,
    closing_time,
    open_coefficient: grid.flow(route.line) / route.steady_pressure_head(valve).sqrt(),
    vessels: route.vessels,
  }
}

// The flow is steady up to step 0.
inline fn Devices.opening(self, step: Int) -> F64 {
  if step <= 0 {
    1.0
  } else {
    joints.opening(F64(step) * @route.grid.time_step, @closing_time)
  }
}

pub inline fn Devices.is_valve_open(self, step: Int) -> Bool { @opening(step) > 0.0 }

// Takes a step at the end of a section, where these waves arrive, and returns the head there. All
// three are measured from the tank's level.
pub inline fn Devices.step(
  edit self,
  section: Size,
  step: Int,
  forward: F64,
  backward: F64,
) -> F64 {
  level = @route.line.tank.water_level_m
  beyond: Beyond = if @route.grid.reaches.get(section + 1) is some(next) {
    :pipe(level + backward, next.impedance)
  } else {
    :valve(@open_coefficient * @opening(step), @route.line.sections[section].end_height_m)
  }

  joint = Joint { wave: level + forward, impedance: @route.grid.reaches[section].impedance, beyond }
  if edit @vessels[section] is some(vessel) {
    vessel.step(joint, @route.grid.time_step) - level
  } else {
    joint.balanced_head() - level
  }
}
