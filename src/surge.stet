// Follows the waves through one closing of the valve.
import ./grid { Grid }
import ./joints { Beyond, Joint }
import ./route { Route }
import ./vessel { Vessel }
import ./water
import ./waves { Waves }

// Once the valve has shut, a run goes on in rounds of this many of the pipeline's slowest swings.
// It ends after a round in which no point's highest or lowest head moved by more than this much.
// Echoes from several joints can line up late: rounds of five swings missed up to 2% of a surge.
const swings_per_round = 20.0
const settled_meters = 0.01

// The most and the least head that each point had, over `duration` seconds, and how that left each
// vessel.
pub data Surge { duration: F64, highest: List<F64>, lowest: List<F64>, vessels: List<Vessel?> }

pub table Problem | message: LogLine {
  too_many_steps  | "a run would take more time steps than can be counted"
  out_of_range    | "the pressures grew too large to calculate"
}

Problem is Shown {
  fn text(self) -> LogLine { @message }
}

type Simulation {
  route: read Route,
  closing_time: F64,
  open_coefficient: F64,  // The valve's, before it starts to close.
  waves: Waves,
  vessels: List<Vessel?>,
  steps: Int = 0,
}

fn Simulation.new(route: Route, closing_time: F64) -> Simulation {
  valve = route.places.size - 1
  Simulation {
    route,
    closing_time,
    open_coefficient: grid.flow(route.line) / route.steady_pressure_head(valve).sqrt(),
    waves: Waves(route.steady),
    vessels: route.vessels,
  }
}

fn Simulation.time(self) -> F64 { F64(@steps) * @route.grid.time_step }

fn Simulation.joint_at(self, point: Size, time: F64) -> Joint {
  beyond: Beyond = if point + 1 < @route.steady.size {
    :pipe(@waves.backward_at(point + 1), @route.steady[point + 1].impedance)
  } else {
    :valve(@open_coefficient * joints.opening(time, @closing_time), @route.places[point].height)
  }

  Joint { wave: @waves.forward_at(point), impedance: @route.steady[point].impedance, beyond }
}

fn Simulation.step(edit self) {
  @steps += 1
  @waves.set_first(0, @route.line.tank.water_level_m)
  for section, point in @route.last_points {
    joint = @joint_at(point, @time())
    head = if edit @vessels[section] is some(vessel) {
      vessel.step(joint, @route.grid.time_step)
    } else {
      joint.balanced_head()
    }

    @waves.set_last(point, head)
    if joint.beyond is :pipe(_, _) { @waves.set_first(point + 1, head) }
  }

  @waves.advance()
}

fn Simulation.run_for(edit self, seconds: F64) {
  steps = (seconds / @route.grid.time_step).ceil().to_int() else fail Problem.too_many_steps
  for _ in 0..steps { @step() }
  if not (@waves.highest + @waves.lowest).all(head => head.is_finite()) {
    fail Problem.out_of_range
  }
}

// Returns about how many steps a run will take. Most runs take two rounds.
pub fn expected_steps(cells: Grid, closing_time: F64) -> F64 {
  (closing_time + 2.0 * swings_per_round * cells.slowest_swing) / cells.time_step
}

fn is_settled(before: [F64], after: [F64]) -> Bool {
  for point, head in after {
    if not head.is_near(before[point], settled_meters) { return false }
  }

  true
}

fn Simulation.has_vaporized(self) -> Bool {
  vapor_head = water.to_meters(@route.vapor_pressure())
  for point, place in @route.places {
    if @waves.lowest[point] - place.height < vapor_head { return true }
  }

  false
}

// Runs for one round, and returns whether the highest and lowest heads have stopped growing.
fn Simulation.run_round(edit self) -> Bool {
  highest = copy @waves.highest
  lowest = copy @waves.lowest
  @run_for(swings_per_round * @route.grid.slowest_swing)
  is_settled(highest, @waves.highest) and is_settled(lowest, @waves.lowest)
}

// The equations don't hold once the water has vaporized, so such a run gets no further rounds.
pub fn follow(route: Route, closing_time: F64) -> Surge {
  var simulation = Simulation(route, closing_time)
  simulation.run_for(closing_time)
  loop {
    if simulation.run_round() or simulation.has_vaporized() { break }
  }

  Surge {
    duration: simulation.time(),
    highest: simulation.waves.highest,
    lowest: simulation.waves.lowest,
    vessels: simulation.vessels,
  }
}
