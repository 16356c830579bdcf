import ./model
import ./pipeline { AirVessel, Pipeline, Section }
import ./plain { largest_gap }
import ./samples { Shapes, ValveShape, drawn_main, gate, generated, textbook, village, with_curve }
import ./tiling { side }

fn record_after(route: Route, closing_time: F64, seconds: F64) -> Record {
  tiling = Tiling(route)
  var waves = Waves(tiling, closing_time)
  waves.run_to(tiling, steps_in(route, seconds))
}

fn follow(route: Route, closing_time: F64, updates: Int = updates_per_turn) -> Surge {
  tiling = Tiling(route)
  var simulation = Simulation(tiling, closing_time)
  loop {
    if simulation.resume(tiling, updates) is some(surge) { return surge }
  }
}

const joukowsky = 1000.0 / 9.80665  // The textbook pipe's aV/g.

test "a valve that shuts before the echo returns gives Joukowsky's surge" {
  surge = follow(Route(textbook()), each(0.0, 1.0, 2.0))
  expect surge.highest[20].is_near(150.0 + joukowsky, 1e-6)
  expect surge.lowest[20].is_near(150.0 - joukowsky, 1e-6)
  expect surge.highest[0].is_near(150.0, 1e-9) and surge.lowest[0].is_near(150.0, 1e-9)
}

test "a slower closing follows Allievi's chain of equations" {
  // With z² as the head over its steady value, z² - 1 + (z'² - 1) = 2p (t'z' - tz), where the
  // marked values are from one echo earlier, t is the opening, and p is aV/2gH.
  p = joukowsky / 300.0
  route = Route(textbook())
  expect_plain_answers(route, 8.0)
  var simulation = plain.Simulation(route, 8.0), z = 1.0, opening = 1.0
  for next_opening in [0.75, 0.5, 0.25, 0.0, 0.0] {
    known = 2.0 - z * z + 2.0 * p * opening * z
    z = ((p * next_opening).powi(2) + known).sqrt() - p * next_opening
    opening = next_opening
    for _ in 0..39 { simulation.step() }
    expect simulation.joint_at(20, simulation.time() + 0.05)
      .balanced_head()
      .is_near(150.0 * z * z, 1e-6)
    simulation.step()
  }
}

test "a wave that enters a pipe of four times the area keeps two fifths of its height" {
  var line = textbook()
  line.sections.insert(0, Section { ..line.sections[0], diameter_mm: 400.0 })
  expect record_after(Route(line), 0.0, 1.9).highest[10].is_near(150.0 + 0.4 * joukowsky, 1e-6)
}

test "nothing moves while the valve stays open" {
  route = Route(Pipeline { ..village(), time_step_s: 0.05, valve: each(none, gate()) })
  record = record_after(route, 1e300, 30.0)
  for point, head in route.steady_heads {
    expect record.highest[point].is_near(head, 1e-9)
    expect record.lowest[point].is_near(head, 1e-9)
  }
}

test "a large vessel's air takes up all the energy of the moving water" {
  // At a gas exponent of 1, squeezing the air from V to v against a steady absolute head H takes
  // HV ln(V/v) - H(V - v). The water brings LAV²/2g, and the pipe's own give is too small to
  // matter.
  var line = textbook()
  line.sections[0].air_vessel = AirVessel { volume_l: 9000.0, air_l: 4000.0, gas_exponent: 1.0 }
  surge = follow(Route(line), 0.0)
  steady = 150.0 + 10.3323
  ratio = (each(surge.highest[20], surge.lowest[20]) + 10.3323) / steady
  work = steady * 4.0 * (ratio.ln() - 1.0 + 1.0 / ratio)
  expect (work / (31.41592654 / (2.0 * 9.80665))).is_near(1.0, 0.015)
}

test "a pocket of air that's quicker than the time step adds no energy" {
  var line = textbook()
  line.sections[0].air_vessel = AirVessel { volume_l: 10.0, air_l: each(0.01, 0.3, 2.0) }
  route = Route(line)
  var simulation = plain.Simulation(route, 0.0)
  simulation.run_for(1000.0)

  // With no friction, the pocket magnifies the search's last digits about 100,000 times.
  expect largest_gap(record_after(route, 0.0, 1000.0).highest, simulation.highest) <= 1e-5

  // The waves' energy goes by the sum of their squares, which starts at 20 cells of 2 (aV/g)².
  squares = List.filled_by(20, cell => {
    (simulation.forward[cell + 1] - 150.0).powi(2) + (simulation.backward[cell] - 150.0).powi(2)
  })

  expect squares.sum() <= 40.0 * joukowsky * joukowsky * 1.000001
}

fn expect_model_pressures(route: Route, closing_time: F64) {
  record = record_after(route, closing_time, 299.5 * route.grid.time_step)
  expected = model.pressures(route.line, closing_time, 300)
  expect expected.size == route.places.size
  for point, place in route.places {
    expect ((record.lowest[point] - place.height) * 0.0980665).is_near(expected[point].0, 1e-5)
    expect ((record.highest[point] - place.height) * 0.0980665).is_near(expected[point].1, 1e-5)
  }
}

test "any pipeline's pressures are those of the independent model" (shapes: Shapes, tenths: u8) {
  expect_model_pressures(Route(generated(shapes)), F64(tenths) / 10.0)
}

test "so are its pressures with any real valve" (shapes: Shapes, shape: ValveShape, tenths: u8) {
  closing_time = F64(tenths) / 10.0
  expect_model_pressures(Route(shape.fitted_to(generated(shapes), closing_time)), closing_time)
}

// A pascal is 1e-4 m. A vessel's search stops a little short of its answer, which adds up over a
// run.
fn tolerance(route: Route) -> F64 {
  if route.vessels.any(vessel => vessel is not none) { 1e-6 } else { 1e-9 }
}

fn expect_plain_answers(route: Route, closing_time: F64) {
  surge = follow(route, closing_time)
  expected = plain.follow(route, closing_time)
  expect surge.duration == expected.time()
  expect largest_gap(surge.highest, expected.highest) <= tolerance(route)
  expect largest_gap(surge.lowest, expected.lowest) <= tolerance(route)
  for section, vessel in expected.vessels {
    expect (surge.vessels[section]?.most_air else 0.0).is_near(vessel?.most_air else 0.0, 1e-8)
  }
}

test "a whole run in the village gives the plain simulation's answers" {
  var line = Pipeline { ..village(), time_step_s: 0.02 }
  line.sections[2].air_vessel = each(none, AirVessel { volume_l: 900.0, air_l: 100.0 })
  expect_plain_answers(Route(line), each(2.0, 15.0, 60.0))
}

test "a real valve's rounds start at the closing time, even if it shuts off the flow sooner" {
  valve = each(gate(), with_curve([(60.0, 0.0), (100.0, 200.0)]))
  expect_plain_answers(Route(Pipeline { ..village(), time_step_s: 0.02, valve }), each(0.0, 300.0))
}

test "any whole run gives the plain simulation's answers" (shapes: Shapes, tenths: u8) {
  expect_plain_answers(Route(generated(shapes)), F64(tenths) / 10.0)
}

test "a whole run on a main of a real job's size gives the plain simulation's answers" {
  line = drawn_main(u64(each(0..4)))
  expect_plain_answers(Route(line), line.closing_times_s[0])
}

test "a run that's paused in its closing and its rounds ends just as one that isn't" {
  var line = Pipeline { ..village(), time_step_s: 0.02 }
  line.sections[2].air_vessel = each(none, AirVessel { volume_l: 900.0, air_l: 100.0 })
  route = Route(line)
  updates = each(1, side, side + 1, 1000) * route.places.size
  expect follow(route, 15.0, updates) == follow(route, 15.0, Int.max_value())
}

test "so does any run, wherever it's paused" (shapes: Shapes, tenths: u8, updates: u16) {
  (route, closing_time) = (Route(generated(shapes)), F64(tenths) / 10.0)
  expect follow(route, closing_time, 1 + Int(updates))
    == follow(route, closing_time, Int.max_value())
}

test "a run that vaporizes ends after that round, though its peaks haven't settled" {
  var line = textbook()
  line.sections.push(Section { ..line.sections[0], length_m: 350.0, diameter_mm: 1e-9 })
  route = Route(line)
  expect follow(route, 0.0).duration <= swings_per_round * route.grid.slowest_swing + 0.05
}

// A run that was cut short, and then not flagged, could be recommended with its peaks still to
// come.
test "a run is cut short for vapor only if its pressure will be judged to vaporize" {
  line = Pipeline {
    ..village(),
    time_step_s: 0.1,
    water_temperature_c: each(0.0, 20.0, 95.0),
    air_pressure_bar: each(0.7, 1.01325),
  }

  route = Route(line)
  for point, place in route.places {
    for tenths_of_a_pascal in -20..=20 {
      above_vapor = F64(tenths_of_a_pascal) / 98_066.5
      var lowest = copy route.steady_heads
      lowest[point] = place.height + water.to_meters(route.vapor_pressure()) + above_vapor
      judged = water.pressure_under(lowest[point] - place.height) else panic("it's small")
      if has_vaporized(route, lowest) {
        expect judged <= route.vapor_pressure()
      } else {
        expect tenths_of_a_pascal >= 0
      }
    }
  }
}

test "a peak that comes many swings after the valve has shut is caught" {
  pipe = Section { ..textbook().sections[0], friction_factor: 0.015 }
  sections: List<Section> = [
    Section { ..pipe, length_m: 1700.0, diameter_mm: 300.0 },
    Section { ..pipe, length_m: 300.0, diameter_mm: 150.0 },
  ]

  route = Route(Pipeline { ..textbook(), sections, flow_l_s: 10.0, time_step_s: 0.1 })
  surge = follow(route, 1.0)
  early = record_after(route, 1.0, 10.0 * route.grid.slowest_swing)
  expect largest_gap(surge.highest, early.highest) > 1.0
  record = record_after(route, 1.0, 210.0 * route.grid.slowest_swing)
  expect largest_gap(surge.highest, record.highest) < 0.02
  expect largest_gap(surge.lowest, record.lowest) < 0.02
}

// With no friction the waves never die down, and a higher peak can come at any time. See "How close
// it is" in README.md.
test "on a main with friction, going on for three times as long finds no higher peak" {
  var line = Pipeline { ..drawn_main(u64(each(0..12))), time_step_s: 0.03 }
  for edit section in line.sections { section.friction_factor = 0.015 }
  (route, closing_time) = (Route(line), line.closing_times_s[0])
  surge = follow(route, closing_time)
  record = record_after(route, closing_time, 3.0 * surge.duration)
  expect largest_gap(surge.highest, record.highest) < 0.02
  expect largest_gap(surge.lowest, record.lowest) < 0.02
}

expect follow(Route(textbook()), 1e300) fails Problem.too_many_steps
