// The plain simulation, which checks the tuning. It takes a step at a time and records every head,
// as the program did before it was tuned. Unlike model.tests, it uses the program's own route,
// joints, valve and vessels, and is quick enough to follow whole runs.
import ./grid
import ./joints { Beyond, Joint }
import ./route { Route }
import ./valve
import ./vessel { Vessel }
import ./water

pub type Simulation {
  route: read Route,
  closing_time: F64,
  steps: Int = 0,
  pub readonly forward: List<F64>,  // The waves that will meet at each point in the next step.
  pub readonly backward: List<F64>,
  friction: List<F64>,
  pub readonly highest: List<F64>,
  pub readonly lowest: List<F64>,
  pub readonly vessels: List<Vessel?>,
}

pub fn Simulation.new(route: Route, closing_time: F64) -> Simulation {
  reaches = route.places.map(place => route.grid.reaches[place.section])
  shares = reaches.map(reach => reach.impedance * grid.flow(route.line))
  Simulation {
    route,
    closing_time,
    forward: List.filled_by(shares.size, point => route.steady_heads[point] + shares[point]),
    backward: List.filled_by(shares.size, point => route.steady_heads[point] - shares[point]),
    friction: reaches.map(reach => reach.resistance / (2.0 * reach.impedance).powi(2)),
    highest: route.steady_heads,
    lowest: route.steady_heads,
    vessels: route.vessels,
  }
}

pub fn Simulation.time(self) -> F64 { F64(@steps) * @route.grid.time_step }

fn Simulation.impedance(self, point: Size) -> F64 {
  @route.grid.reaches[@route.places[point].section].impedance
}

pub fn Simulation.joint_at(self, point: Size, time: F64) -> Joint {
  beyond: Beyond = if point + 1 < @route.places.size {
    :pipe(@backward[point + 1], @impedance(point + 1))
  } else {
    open = grid.flow(@route.line) / @route.steady_pressure_head(point).sqrt()
    opening =
      @route.valve?.opening(time, @closing_time) else valve.ideal_opening(time, @closing_time)
    :valve(open * opening, @route.places[point].height)
  }

  Joint { wave: @forward[point], impedance: @impedance(point), beyond }
}

// A section's first and last points have only one neighbor. This makes up the missing neighbor's
// wave, so that the point gets the head that its joint should have.
fn Simulation.solve_joints(edit self) {
  @forward[0] = 2.0 * @route.line.tank.water_level_m - @backward[0]
  for section, point in @route.last_points {
    joint = @joint_at(point, @time())
    head = if edit @vessels[section] is some(vessel) {
      vessel.step_by_search(joint, @route.grid.time_step)
    } else {
      joint.balanced_head()
    }

    @backward[point] = 2.0 * head - @forward[point]
    if joint.beyond is :pipe(wave, _) { @forward[point + 1] = 2.0 * head - wave }
  }
}

pub fn Simulation.step(edit self) {
  @steps += 1
  @solve_joints()
  for i, friction in @friction {
    head = 0.5 * (@forward[i] + @backward[i])
    scaled_flow = @forward[i] - @backward[i]
    loss = friction * scaled_flow * scaled_flow.abs()
    @forward[i] -= loss
    @backward[i] += loss
    @highest[i] = max(@highest[i], head)
    @lowest[i] = min(@lowest[i], head)
  }

  @forward.copy_items(0, 1, @friction.size - 1)
  @backward.copy_items(1, 0, @friction.size - 1)
}

pub fn Simulation.run_for(edit self, seconds: F64) {
  steps = (seconds / @route.grid.time_step).ceil().to_int() else panic("a test's run is short")
  for _ in 0..steps { @step() }
}

pub fn largest_gap(a: [F64], b: [F64]) -> F64 {
  require a.size == b.size

  List.filled_by(a.size, point => (a[point] - b[point]).abs()).max() else panic("there are points")
}

// Runs through the closing, and then in rounds of 20 swings, until it settles or vaporizes.
pub fn follow(route: Route, closing_time: F64) -> Simulation {
  vapor_head = water.to_meters(route.vapor_pressure())
  var run = Simulation(route, closing_time)
  run.run_for(closing_time)
  loop {
    highest = copy run.highest
    lowest = copy run.lowest
    run.run_for(20.0 * route.grid.slowest_swing)
    if max(largest_gap(highest, run.highest), largest_gap(lowest, run.lowest)) <= 0.01 {
      return run
    }

    for point, place in route.places {
      if run.lowest[point] - place.height < vapor_head { return run }
    }
  }
}
