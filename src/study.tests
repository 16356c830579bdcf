import ./model
import ./pipeline { AirVessel, Pipeline, Section, Tank }
import ./plain
import ./samples { gate, pipe, steep_main, textbook, village }

test "each time is tried once, from the shortest" {
  study = Study(Route(Pipeline { ..textbook(), closing_times_s: [8.0, 0.0, 4.0, 8.0] }))
  expect study.runs.map(run => run.closing_time) == [0.0, 4.0, 8.0]

  // The tank gives 14.71 bar, and stopping 1 m/s at once adds 10.
  expect study.runs[0].points[20].highest == 24.70998
  expect study.runs[0].points[20].lowest == 4.70997
  expect study.shortest_passing() == 1
}

test "the judged pressures are the independent model's, at every point of a hilly route" {
  var line = Pipeline { ..village(), closing_times_s: [6.0], time_step_s: 0.1 }
  line.sections[1].air_vessel = each(none, AirVessel { volume_l: 900.0, air_l: 300.0 })
  points = Study(Route(line)).runs[0].points
  expected = model.pressures(line, 6.0, 2000)
  expect points.size == expected.size
  for index, point in points {
    expect water.to_float(point.lowest).is_near(expected[index].0, 2e-5)
    expect water.to_float(point.highest).is_near(expected[index].1, 2e-5)
  }
}

test "each vessel's most air is what the gas law gives at its own lowest pressure" {
  var line = Pipeline { ..village(), closing_times_s: [2.0], time_step_s: 0.02 }
  line.air_pressure_bar = each(0.7, 1.01325)
  line.sections[0].air_vessel = AirVessel { volume_l: 900.0, air_l: 300.0, gas_exponent: 1.4 }
  line.sections[2].air_vessel = AirVessel { volume_l: 500.0, air_l: 100.0, gas_exponent: 1.0 }
  study = Study(Route(line))
  run = study.runs[0]
  expect run.vessels.size == 2
  for index, section in [0, 2] {
    given = line.sections[section].air_vessel else panic("it was just added")
    point = study.route.last_points[section]
    outside = water.to_float(line.air_pressure_bar)
    steady = outside + 0.0980665 * study.route.steady_pressure_head(point)
    lowest = outside + water.to_float(run.points[point].lowest)
    most_air_l = given.air_l * (steady / lowest).pow(1.0 / given.gas_exponent)
    expect run.vessels[index].most_air_l.is_near(most_air_l, 1e-4 * most_air_l)
  }
}

test "a joint has to meet the limits of both its sections" {
  // The joint is the lowest place on the route, so only it gets over 24.5 bar.
  var line = Pipeline { ..textbook(), closing_times_s: [1000.0] }
  line.sections.insert(0, Section { ..line.sections[0], end_height_m: -100.0 })
  for edit section in line.sections { section.max_pressure_bar = 30 }
  expect Study(Route(line)).shortest_passing() == 0

  weak = each(0, 1)
  line.sections[weak].max_pressure_bar = 24.5
  study = Study(Route(line))
  expect study.shortest_passing() is none
  expect study.runs[0].faults().too_high == 20 + weak
}

test "water vaporizes at a summit sooner when it's hot, or the air is thin" {
  // A sudden closing takes the head down to 48 m, which is 8 m or 0.78 bar below this summit.
  var line = Pipeline { ..textbook(), closing_times_s: [0.0] }
  line.sections[0] = Section { ..line.sections[0], min_pressure_bar: -5, max_pressure_bar: 30 }
  line.sections.insert(0, Section { ..line.sections[0], end_height_m: 56.0 })
  expect Study(Route(line)).shortest_passing() == 0

  study = Study(
    Route(
      each(
        Pipeline { ..line, water_temperature_c: 70.0 },
        Pipeline { ..line, air_pressure_bar: 0.8 },
      )
    )
  )
  expect study.shortest_passing() is none
  expect study.runs[0].faults().vaporizes == 20
}

test "shutting at once vaporizes the water just below a tower, though its riser is one cell" {
  // Stopping 0.22 m/s sends a dip of about 16 m up the riser, and the tank holds only 2 m.
  line = Pipeline {
    tank: Tank { water_level_m: 32.0, outlet_height_m: 30.0 },
    sections: [pipe(30.0), pipe(15_000.0)],
    flow_l_s: 7.0,
    closing_times_s: [0.0, 5.0],
  }

  study = Study(Route(line))
  expect study.route.grid.reaches[0].cells == 1
  expect study.runs[0].faults().vaporizes == 0
  expect study.recommended == 1
}

// Returns each section's lowest and highest pressure, in bar, which is what its verdict rests on.
fn section_extremes(line: Pipeline) -> List<F64> {
  study = Study(Route(line))
  var extremes = List<F64>()
  for section in 0..line.sections.size {
    (first, last) = study.route.end_points(section)
    points = study.runs[0].points[first..=last]
    pressures = points.flat_map(point => [point.lowest, point.highest].map(water.to_float))
    extremes.push(pressures.min() else panic("a section has points"))
    extremes.push(pressures.max() else panic("a section has points"))
  }

  extremes
}

// Returns the most that a steep main's extremes change with a finer step, as a share of its surge.
fn miss_against_finer_cells(line: Pipeline, finer_step: F64) -> F64 {
  // In its pipe of about 200 mm, 1 m/s is 31.4 l/s. By Joukowsky, stopping that adds 10 bar.
  speed_m_s = line.flow_l_s / 31.4
  surge_bar = 10.0 * speed_m_s
  finer = Pipeline { ..line, time_step_s: finer_step }
  plain.largest_gap(section_extremes(line), section_extremes(finer)) / surge_bar
}

// Whatever is between two points is still pipe. Too low a peak could burst it, and too high a one
// would fail a time that's safe.
test "a section's extremes are those of far finer cells, however suddenly the valve shuts" {
  closing_time = each(0.0, 0.005, 0.015, 0.2)
  line = Pipeline { ..steep_main(u64(each(0..8))), closing_times_s: [closing_time] }
  expect miss_against_finer_cells(line, 0.001) <= 0.1
}

// These cells are coarse, to be quick. `report.recommendation` claims that advice has the caution.
test "wherever finer cells find 5% more of a surge, the closing is one that gets a caution" {
  set_time_limit(120s)
  closing_time = each(0.0, 0.025, 0.05, 0.1)
  var line = Pipeline { ..steep_main(u64(each(0..4))), closing_times_s: [closing_time] }
  if each(none, 1, 2) is some(index) {
    line.sections[index].air_vessel = AirVessel { volume_l: 100.0, air_l: 10.0 }
  }

  if miss_against_finer_cells(line, 0.002) > 0.05 {
    expect Study(Route(line)).shortest_passing() == 0
    expect sudden.needs_caution(Route(line), closing_time)
  }
}

test "a real valve that gets no caution has the extremes of finer cells, to 5% of a surge" {
  set_time_limit(120s)
  var spared = 0
  for seed in 0..3 {
    for closing_time in [5.0, 40.0, 75.0, 125.0] {
      line = Pipeline { ..steep_main(u64(seed)), closing_times_s: [closing_time], valve: gate() }
      if sudden.needs_caution(Route(line), closing_time) { continue }
      spared += 1
      expect miss_against_finer_cells(line, 0.002) <= 0.05
    }
  }

  expect spared >= 3
}

test "a sudden closing behind a vessel sends no dip to the tank's outlet" {
  var line = Pipeline { ..village(), closing_times_s: [0.0], time_step_s: 0.02 }
  line.sections[each(0..3)].air_vessel = AirVessel { volume_l: 3000.0, air_l: 1600.0 }
  expect Study(Route(line)).runs[0].points[0] == Point { lowest: 0.5884, highest: 0.5884 }
}

test "a tank that's level with its outlet isn't below a limit of 0 by rounding" (level: u8) {
  var line = Pipeline { ..textbook(), closing_times_s: [20.0] }
  line.tank = Tank {
    water_level_m: 150.0 + F64(level) / 7.0,
    outlet_height_m: 150.0 + F64(level) / 7.0,
  }

  expect Study(Route(line)).shortest_passing() == 0
}

test "runs that take turns give the same results, on any number of cores" {
  route = Route(Pipeline { ..textbook(), closing_times_s: [9.0, 0.0, 4.0, 30.0, 2.0] })
  expect Study(route, each(2, 4, 9)).runs == Study(route, 1).runs
}

test "each run is the one that its time has alone, however the list is written" (
  halves: List<u8>,
  cores: u8,
) {
  var times: ClosingTimes = [3.0, -0.0]
  for count in halves.first_items(5) { times.push(F64(count % 16) / 2.0) }
  study = Study(Route(Pipeline { ..textbook(), closing_times_s: times }), 1 + Int(cores % 5))
  for time in times {
    alone = Study(Route(Pipeline { ..textbook(), closing_times_s: [time] }))
    expect study.runs.filter(run => run.closing_time == time) == alone.runs
  }
}

test "one run that fails makes the study fail" {
  route = Route(Pipeline { ..textbook(), closing_times_s: [1.0, 1e300, 2.0] })
  expect Study(route, each(1, 4)) fails surge.Problem.too_many_steps
}
