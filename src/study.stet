// Tries every closing time on a route, and holds the results for the report and the plots.
import ./grid
import ./pipeline { Bar, ClosingTimes }
import ./route { Route }
import ./schedule
import ./sudden
import ./surge { Surge }
import ./tiling { Tiling }
import ./vessel { Vessel }
import ./verdict { Limits, Point, Run, VesselUse }
import ./water

pub type Study {
  pub readonly route: Route,
  pub readonly runs: List<Run>,  // From the shortest time to the longest.
  pub readonly recommended: Size?,
}
  // A coarse step can miss any peak, so it gives only a rough look.
  claim if @route.grid.is_coarse { @recommended is none }
  // A surge goes with the wave speed, so advice from other speeds would be for another pipe.
  claim if @recommended is not none { grid.keeps_wave_speeds(@route.grid.reaches) }
  claim if @recommended is some(chosen) {
    chosen < @runs.size and verdict.is_acceptable(@runs[chosen])
  }
  claim every run in @runs {
    if verdict.is_acceptable(run) and not @route.grid.is_coarse {
      @recommended is some(chosen) and not run.closing_time < @runs[chosen].closing_time
    }
  }
  // There's one run for each time on the list, and no other.
  claim every time in @route.line.closing_times_s {
    any run in @runs { run.closing_time == time }
  }
  claim every run in @runs {
    any time in @route.line.closing_times_s { run.closing_time == time }
  }
  claim every later in 1..@runs.size { @runs[later - 1].closing_time < @runs[later].closing_time }
  claim every run in @runs { is_judged_as_described(run, @route) }

// A run has every point of the route, with the limits of that point's section, and the water's own
// vapor pressure. It also has every vessel that's described, with its volume.
spec fn is_judged_as_described(run: Run, route: Route) -> Bool {
  run.points.size == route.places.size
    and has_section_limits(run.limits, route)
    and run.vapor_pressure == route.vapor_pressure()
    and has_every_vessel(run.vessels, route)
}

spec fn has_section_limits(limits: [Limits], route: Route) -> Bool {
  limits.size == route.places.size and every point, place in route.places {
    route.line.sections.get(place.section) is some(section)
      and limits[point].min_allowed == section.min_pressure_bar
      and limits[point].max_allowed == section.max_pressure_bar
  }
}

spec fn has_every_vessel(found: [VesselUse], route: Route) -> Bool {
  every index, section in route.line.sections {
    if section.air_vessel is some(given) {
      any vessel in found {
        vessel.point == route.last_points[index] and vessel.volume_l == given.volume_l
      }
    }
  }
}

// From one end of each section to the other, the recommended run never bursts the pipe, falls below
// its limit or boils the water.
pub proof fn recommended_run_harms_no_section(study: Study, index: Size, point: Size) {
  spec route = study.route

  require index < route.line.sections.size
  require route.last_points[index] - route.grid.reaches[index].cells
    <= point
    <= route.last_points[index]

  claim if study.recommended is some(chosen) {
    study.runs[chosen].points.get(point) is some(had)
      and route.line.sections[index].min_pressure_bar <= had.lowest
      and had.highest <= route.line.sections[index].max_pressure_bar
      and had.lowest > route.vapor_pressure()
  }
}

fn pressure_at(route: Route, point: Size, head: F64) -> Bar {
  water.pressure_under(head - route.places[point].height) else fail surge.Problem.out_of_range
}

fn to_points(route: Route, heads: Surge) -> List<Point> {
  List.filled_by(route.places.size, point => Point {
    lowest: pressure_at(route, point, heads.lowest[point]),
    highest: pressure_at(route, point, heads.highest[point]),
  })
}

// Gives each point its section's limits.
fn point_limits(route: Route) -> List<Limits> {
  claim has_section_limits(result, route)

  route.places.map(place => {
    section = route.line.sections[place.section]
    Limits { min_allowed: section.min_pressure_bar, max_allowed: section.max_pressure_bar }
  })
}

fn vessel_uses(route: Route, vessels: [Vessel?]) -> List<VesselUse> {
  claim has_every_vessel(result, route)

  var found = List<VesselUse>()
  for index, section in route.line.sections {
    given = section.air_vessel else continue
    vessel = vessels[index] else panic("each vessel that's described is followed")
    found.push(VesselUse {
      point: route.last_points[index],
      most_air_l: 1000.0 * vessel.most_air,
      volume_l: given.volume_l,
    })
  }

  found
}

fn to_run(route: Route, limits: Frozen<List<Limits>>, closing_time: F64, followed: Surge) -> Run {
  claim if succeeds and has_section_limits(limits, route) { is_judged_as_described(result, route) }

  Run {
    closing_time,
    vapor_pressure: route.vapor_pressure(),
    points: to_points(route, sudden.with_spots(route, closing_time, followed)),
    limits,
    vessels: vessel_uses(route, followed.vessels),
  }
}

// Returns each listed time once, from the shortest.
pub fn times_to_try(listed: ClosingTimes) -> List<F64> {
  claim every time in listed { result.has(time) }
  claim every time in result {
    any given in listed { time == given }
  }

  claim every later in 1..result.size { result[later - 1] < result[later] }

  var times: List<F64> = listed.sorted_by(time => time)
  times.dedup()
  times
}

fn run_all(route: Route, times: [F64], cores: Int) -> List<Run> {
  require cores > 0

  claim if succeeds {
    result.size == times.size
      and every index, time in times { identical(result[index].closing_time, time) }
  }

  claim if succeeds {
    every run in result { is_judged_as_described(run, route) }
  }

  limits = Frozen.of(point_limits(route))
  schedule.follow_all(
    Tiling(route),
    times,
    cores,
    (time, ended) => to_run(route, limits, time, ended),
  )
}

// Fails as the study would, wherever that can be known before its runs start.
pub fn check_start(route: Route) {
  longest = route.line.closing_times_s.max() else panic("a pipeline has a closing time")
  surge.check_start(Tiling(route), longest)
  for point, head in route.steady_heads { _ = pressure_at(route, point, head) }
}

// The results are the same on any number of cores.
pub fn Study.new(take route: Route, cores: Int = 1) -> Study {
  require cores > 0

  claim if succeeds { identical(result.route, route) }

  runs = run_all(route, times_to_try(route.line.closing_times_s), cores)
  recommended = if route.grid.is_coarse { none } else { verdict.shortest_passing(runs) }
  Study { route, runs, recommended }
}

// Unlike `recommended`, this has an answer in a rough look too.
pub fn Study.shortest_passing(self) -> Size? { verdict.shortest_passing(@runs) }

// Returns the times that fail although they're longer than the recommended one.
pub fn Study.longer_failures(self) -> List<F64> {
  chosen = @recommended else return []
  @runs[chosen..].filter_map(run => if run.passes() { none } else { run.closing_time })
}
