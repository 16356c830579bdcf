// Follows the waves through one closing of the valve.
import ./grid { Grid }
import ./route { Route }
import ./tiling { Tiling }
import ./vessel { Vessel }
import ./water
import ./waves { Record, Waves }

// Once the valve has shut, a run goes on in rounds of this many of the pipeline's slowest swings.
// It ends after a round in which no point's highest or lowest head moved by more than this much.
// Echoes from several joints can line up late: rounds of five swings missed up to 2% of a surge.
const swings_per_round = 20.0
const settled_meters = 0.01

// A run can be paused after about this many updates of a point, which take a few milliseconds.
const updates_per_turn = 50_000_000

// The most and the least head that each point had, over `duration` seconds, and how that left each
// vessel.
pub data Surge { duration: F64, highest: List<F64>, lowest: List<F64>, vessels: List<Vessel?> }

pub table Problem | message: LogLine {
  too_many_steps  | "a run would take more time steps than can be counted"
  out_of_range    | "the pressures grew too large to calculate"
}

Problem is Shown {
  fn text(self) -> LogLine { @message }
}

// A run that's under way. Its methods have to be given the tiling that it was made from.
pub type Simulation {
  waves: Waves,
  steps: Int = 0,
  stage_end: Int,          // The last step of the closing, or of this round.
  before: Record? = none,  // As it was when this round began, or none during the closing.
}

fn steps_in(route: Route, seconds: F64) -> Int {
  (seconds / route.grid.time_step).ceil().to_int() else fail Problem.too_many_steps
}

// Returns the last step of the round that follows a step.
fn round_end(route: Route, step: Int) -> Int {
  round = steps_in(route, swings_per_round * route.grid.slowest_swing)
  step.checked_add(round) else fail Problem.too_many_steps
}

pub fn Simulation.new(tiling: Tiling, closing_time: F64) -> Simulation {
  Simulation { waves: Waves(tiling, closing_time), stage_end: steps_in(tiling.route, closing_time) }
}

// Fails as a run would if its steady waves aren't finite, or its first round can't be counted.
pub fn check_start(tiling: Tiling, closing_time: F64) {
  var simulation = Simulation(tiling, closing_time)
  _ = simulation.waves.run_to(tiling, 0) catch _ { fail Problem.out_of_range }
  _ = round_end(tiling.route, simulation.stage_end)
}

// Returns about how many steps a run will take. Most runs take two rounds.
pub fn expected_steps(cells: Grid, closing_time: F64) -> F64 {
  (closing_time + 2.0 * swings_per_round * cells.slowest_swing) / cells.time_step
}

fn is_settled(before: Record, after: Record) -> Bool {
  for point in 0..after.highest.size {
    if not after.highest[point].is_near(before.highest[point], settled_meters) { return false }
    if not after.lowest[point].is_near(before.lowest[point], settled_meters) { return false }
  }

  true
}

fn has_vaporized(route: Route, lowest: [F64]) -> Bool {
  vapor_head = water.to_meters(route.vapor_pressure())
  for point, place in route.places {
    if lowest[point] - place.height < vapor_head { return true }
  }

  false
}

spec fn has_settled(before: Record, surge: Surge) -> Bool {
  every point in 0..surge.highest.size {
    before.highest.get(point) is some(highest)
      and before.lowest.get(point) is some(lowest)
      and surge.lowest.get(point) is some(now_lowest)
      and (surge.highest[point] - highest).abs() <= 0.01
      and (now_lowest - lowest).abs() <= 0.01
  }
}

// Goes on for one turn, and returns the surge if the run has ended. The equations don't hold
// once the water has vaporized, so such a run gets no further rounds.
pub fn Simulation.resume(edit self, tiling: Tiling, updates: Int = updates_per_turn) -> Surge? {
  require updates > 0

  // A pause ends neither the run nor its round.
  claim if succeeds and @steps < old @stage_end {
    result is none and @stage_end == old @stage_end and identical(@before, old @before)
  }

  // A run ends only with a round, in which it settled or the water vaporized.
  claim if succeeds and result is some(surge) {
    @steps == old @stage_end
      and old @before is some(before)
      and (has_settled(before, surge) or has_vaporized(tiling.route, surge.lowest))
  }

  route = tiling.route
  @steps += min(updates.ceil_div(route.places.size), @stage_end - @steps)
  if @steps < @stage_end {
    @waves.advance(tiling, @steps)
    return none
  }

  record = @waves.run_to(tiling, @steps) catch _ { fail Problem.out_of_range }
  if @before is some(before)
      and (is_settled(before, record) or has_vaporized(route, record.lowest)) {
    Record { highest, lowest, vessels } = take record
    return Surge { duration: F64(@steps) * route.grid.time_step, highest, lowest, vessels }
  }

  @stage_end = round_end(route, @steps)
  @before = record
  none
}
