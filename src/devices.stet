// The valve and the air vessels during one run. Unlike other joints, they change as it goes on.
import ./closing { Closing }
import ./grid
import ./joints { Beyond, Joint }
import ./route { Route }
import ./tiling { Device }
import ./vessel { Vessel }

pub type Devices {
  tank_level: F64,
  valve_height: F64,
  time_step: F64,
  closing: Closing,
  open_coefficient: F64,  // The valve's, before it starts to close.
  pub readonly vessels: List<Vessel?>,
}

pub fn Devices.new(route: Route, closing_time: F64) -> Devices {
  valve_point = route.valve_point()
  Devices {
    tank_level: route.line.tank.water_level_m,
    valve_height: route.places[valve_point].height,
    time_step: route.grid.time_step,
    closing: Closing(route, closing_time),
    open_coefficient: grid.flow(route.line) / route.steady_pressure_head(valve_point).sqrt(),
    vessels: route.vessels,
  }
}

pub inline fn Devices.is_valve_open(self, step: Int) -> Bool { @closing.opening(step) > 0.0 }

// Takes a step at a device, where these waves arrive, and returns the sum of the two waves on the
// tank's side of it. All three are scaled as `tiling.Medium` says.
pub inline fn Devices.step(
  edit self,
  device: Device,
  step: Int,
  forward: F64,
  backward: F64,
) -> F64 {
  beyond: Beyond = if device.after is some(after) {
    :pipe(backward.mul_add(1.0 / after.scale, @tank_level), after.impedance)
  } else {
    :valve(@open_coefficient * @closing.opening(step), @valve_height)
  }

  wave = forward.mul_add(1.0 / device.before.scale, @tank_level)
  joint = Joint { wave, impedance: device.before.impedance, beyond }
  head = if edit @vessels[device.section] is some(vessel) {
    vessel.step(joint, @time_step)
  } else {
    joint.balanced_head()
  }

  2.0 * device.before.scale * (head - @tank_level)
}
