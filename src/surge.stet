// Follows the waves through one closing of the valve.
import ./grid { Grid }
import ./route { Route }
import ./tiling { Tiling }
import ./vessel { Vessel }
import ./water
import ./waves { Record, Waves }

// Once the valve has shut, a run goes on in rounds of this many of the pipeline's slowest swings.
// It ends after a round in which no point's highest or lowest head moved by more than this much.
// Echoes from several joints can line up late: rounds of five swings missed up to 2% of a surge.
const swings_per_round = 20.0
const settled_meters = 0.01

// The most and the least head that each point had, over `duration` seconds, and how that left each
// vessel.
pub data Surge { duration: F64, highest: List<F64>, lowest: List<F64>, vessels: List<Vessel?> }

pub table Problem | message: LogLine {
  too_many_steps  | "a run would take more time steps than can be counted"
  out_of_range    | "the pressures grew too large to calculate"
}

Problem is Shown {
  fn text(self) -> LogLine { @message }
}

type Simulation { route: read Route, waves: Waves, steps: Int = 0 }

fn Simulation.new(tiling: Tiling, closing_time: F64) -> Simulation {
  Simulation { route: tiling.route, waves: Waves(tiling, closing_time) }
}

fn Simulation.time(self) -> F64 { F64(@steps) * @route.grid.time_step }

// Returns the record of the whole run so far.
fn Simulation.run_for(edit self, seconds: F64) -> Record {
  steps = (seconds / @route.grid.time_step).ceil().to_int() else fail Problem.too_many_steps
  @steps = @steps.checked_add(steps) else fail Problem.too_many_steps
  @waves.run_to(@steps) catch _ { fail Problem.out_of_range }
}

// Returns about how many steps a run will take. Most runs take two rounds.
pub fn expected_steps(cells: Grid, closing_time: F64) -> F64 {
  (closing_time + 2.0 * swings_per_round * cells.slowest_swing) / cells.time_step
}

fn is_settled(before: [F64], after: [F64]) -> Bool {
  for point, head in after {
    if not head.is_near(before[point], settled_meters) { return false }
  }

  true
}

fn has_vaporized(route: Route, lowest: [F64]) -> Bool {
  vapor_head = water.to_meters(route.vapor_pressure())
  for point, place in route.places {
    if lowest[point] - place.height < vapor_head { return true }
  }

  false
}

// The equations don't hold once the water has vaporized, so such a run gets no further rounds.
pub fn follow(tiling: Tiling, closing_time: F64) -> Surge {
  route = tiling.route
  var simulation = Simulation(tiling, closing_time)
  var before = simulation.run_for(closing_time)
  loop {
    Record { highest, lowest, vessels } =
      simulation.run_for(swings_per_round * route.grid.slowest_swing)
    if (is_settled(before.highest, highest) and is_settled(before.lowest, lowest))
        or has_vaporized(route, lowest) {
      return Surge { duration: simulation.time(), highest, lowest, vessels }
    }

    before = Record { highest, lowest, vessels }
  }
}
