// The points along a pipeline, and their state while the flow is steady.
import ./grid { Grid, Reach }
import ./pipeline { Bar, Pipeline, Section }
import ./valve { Valve }
import ./vessel { Vessel }
import ./water

// `section` is an index, and `distance` is along the pipe from the tank.
pub data Place { section: Size, distance: F64, height: F64 }

pub type Route {
  pub readonly line: Pipeline,
  pub readonly grid: Grid,
  pub readonly places: List<Place>,
  pub readonly steady_heads: List<F64>,  // One for each place.
  pub readonly vessels: List<Vessel?>,   // One for each section's end.
  pub readonly last_points: List<Size>,  // Where each section ends. The next starts just after.
  pub readonly valve: Valve?,
}
  claim @grid.reaches.size == @line.sections.size and @last_points.size == @line.sections.size
  claim @steady_heads.size == @places.size
  claim lays_out(@places, @last_points, @grid.reaches)
  claim has_vessels_of(@vessels, @line.sections) and @vessels.size == @line.sections.size
  claim @grid.time_step >= 0.0
  claim @grid.is_coarse or grid.keeps_wave_speeds(@grid.reaches)
  claim (@valve is none) == (@line.valve is none)
  claim if @valve is some(real) {
    every time in @line.closing_times_s { real.has_time_for(time) }
  }

// The places are those of each section in turn, with one at each end of each of its cells.
pub spec fn lays_out(places: [Place], last_points: [Size], reaches: [Reach]) -> Bool {
  last_points.size <= reaches.size
    and places.size == first_point(last_points, last_points.size)
    and (every section, last in last_points {
      last == first_point(last_points, section) + reaches[section].cells and last < places.size
    })
    and (every point, place in places {
      place.section < last_points.size
        and first_point(last_points, place.section) <= point <= last_points[place.section]
    })
}

pub spec fn has_vessels_of(vessels: [Vessel?], sections: [Section]) -> Bool {
  vessels.size <= sections.size
    and every at, found in vessels { (found is none) == (sections[at].air_vessel is none) }
}

pub spec fn first_point(last_points: [Size], section: Int) -> Int {
  if last_points.get(section - 1) is some(last) { last + 1 } else { 0 }
}

pub data FlowTooLarge {}

FlowTooLarge is Shown {
  fn text(self) -> LogLine { "the tank is too low to drive flow_l_s out of the valve" }
}

pub data TooLong {}

TooLong is Shown {
  fn text(self) -> LogLine { "the sections are too long to add up" }
}

pub data TooSteep { section: Size }

TooSteep is Shown {
  fn text(self) -> LogLine {
    "\"sections[{@section}]\": rises or falls by more than its length_m"
  }
}

// This is 1 cm, and a nanometer more so that rounding floats never refuses exactly 1 cm.
const spare_meters = 0.01 + 1e-9

fn check_slopes(line: Pipeline) {
  var height = line.tank.outlet_height_m
  for index, section in line.sections {
    climb = (section.end_height_m - height).abs()
    if climb - section.length_m > spare_meters { fail TooSteep { section: index } }
    height = section.end_height_m
  }
}

// Returns every point's place, and each section's last point.
fn lay_out_points(line: Pipeline, cells: Grid) -> (List<Place>, List<Size>) {
  require cells.reaches.size == line.sections.size

  claim lays_out(result.0, result.1, cells.reaches) and result.1.size == line.sections.size
  claim result.0.size == cells.point_count()

  var places = List<Place>(), last_points = List<Size>()
  var distance = 0.0, height = line.tank.outlet_height_m
  places.reserve(cells.point_count())  // If they can't fit in memory, this says so at once.
  for index, section in line.sections {
    invariant places.size == cells.reaches[..index].sum(done => done.cells + 1)
    invariant lays_out(places, last_points, cells.reaches)  // So far as the sections are done.

    spec earlier = places
    reach = cells.reaches[index]
    for point in 0..reach.cells + 1 {
      invariant places.size == earlier.size + point
      invariant every at, place in places {
        place.section == if at < earlier.size { earlier[at].section } else { index }
      }

      share = F64(point) / F64(reach.cells)
      places.push(Place {
        section: index,
        distance: distance + share * section.length_m,
        height: height + share * (section.end_height_m - height),
      })
    }

    last_points.push(places.size - 1)
    distance += section.length_m
    height = section.end_height_m
  }

  (places, last_points)
}

// Returns every point's head, which friction lowers evenly along each section.
fn find_steady_heads(line: Pipeline, cells: Grid) -> List<F64> {
  claim result.size == cells.point_count()

  flow = grid.flow(line)
  var heads = List<F64>(), head = line.tank.water_level_m
  heads.reserve(cells.point_count())
  for index, reach in cells.reaches {
    invariant heads.size == cells.reaches[..index].sum(done => done.cells + 1)

    section_loss = F64(reach.cells) * reach.resistance * flow * flow
    for point in 0..reach.cells + 1 {
      share = F64(point) / F64(reach.cells)
      heads.push(head - share * section_loss)
    }

    head -= section_loss
  }

  heads
}

// Returns any vessel at each section's end, or fails if one would start in a vacuum.
fn fit_vessels(line: Pipeline, end_heads: [F64]) -> List<Vessel?> {
  claim if succeeds {
    result.size == line.sections.size and has_vessels_of(result, line.sections)
  }

  List.filled_by(line.sections.size, index => {
    section = line.sections[index]
    vacuum_head = section.end_height_m - water.to_meters(line.air_pressure_bar)
    section.air_vessel.map(given => Vessel(given, end_heads[index], vacuum_head))
  })
}

fn check_length(places: [Place]) {
  if places.last() is some(end) and not end.distance.is_finite() { fail TooLong {} }
}

// Returns any real valve. Real or ideal, it fails unless there's pressure left to drive the flow.
fn fit_valve(line: Pipeline, end_heads: [F64]) -> Valve? {
  last = line.sections.size - 1
  (head, height) = (end_heads[last], line.sections[last].end_height_m)
  if not head > height { fail FlowTooLarge {} }
  steady_bar = water.to_bar(head - height)
  line.valve.map(given => Valve(given, line.closing_times_s, line.flow_l_s, steady_bar))
}

pub fn Route.new(line: Pipeline) -> Route {
  claim if succeeds {
    identical(result.line, line) and identical(result.grid, Grid(line))
  }

  // A description with several mistakes is refused for the first, in this order.
  check_slopes(line)
  cells = Grid(line)
  (places, last_points) = lay_out_points(line, cells)
  steady_heads = find_steady_heads(line, cells)
  end_heads = last_points.map(point => steady_heads[point])
  vessels = fit_vessels(line, end_heads)
  check_length(places)
  fitted = fit_valve(line, end_heads)
  Route { line, grid: cells, places, steady_heads, vessels, last_points, valve: fitted }
}

pub fn Route.valve_point(self) -> Size { @places.size - 1 }

// Returns a section's first and last points, which are at its two ends.
pub fn Route.end_points(self, section: Size) -> (Size, Size) {
  last = @last_points[section]
  (last - @grid.reaches[section].cells, last)
}

pub fn Route.length(self) -> F64 { @places[@valve_point()].distance }

// Returns the head that a point has above its own height while the flow is steady.
pub fn Route.steady_pressure_head(self, point: Size) -> F64 {
  @steady_heads[point] - @places[point].height
}

// Returns where to hold a real valve for the flow to settle at a share of the steady flow. An ideal
// valve has no positions.
pub fn Route.valve_percent_for_flow(self, share: F64) -> F64? {
  real = try @valve
  point = @valve_point()
  still_pressure_head = @line.tank.water_level_m - @places[point].height
  real.percent_for_flow(share, still_pressure_head / @steady_pressure_head(point))
}

// Returns the pressure at which the water vaporizes, which is negative unless the water is boiling.
pub fn Route.vapor_pressure(self) -> Bar {
  water.vapor_pressure(@line.water_temperature_c) - @line.air_pressure_bar
}
