import ./model
import ./pipeline { AirVessel, FirstStage, GivenValve, Pipeline }
import ./samples { ValveShape, gate, village, with_curve }

test "shutting at once gives both ends of each section their neighbors' swings, and no other point" {
  route = Route(Pipeline { ..village(), time_step_s: 0.1 })
  section = each(0..3)
  (first, last) = route.end_points(section)
  (end, neighbor) = each((first, first + 1), (last, last - 1))
  steady = route.steady_heads
  var followed = Surge { duration: 1.0, highest: steady, lowest: steady, vessels: [] }
  followed.highest[neighbor] += 7.0
  followed.lowest[neighbor] -= 5.0

  widened = with_spots(route, 0.0, followed)
  for point, head in steady {
    (rise, fall) = if point == end or point == neighbor { (7.0, 5.0) } else { (0.0, 0.0) }
    expect widened.highest[point].is_near(head + rise, 1e-9)
    expect widened.lowest[point].is_near(head - fall, 1e-9)
  }

  expect with_spots(route, 0.2, followed) == followed
}

// Only the point next to the tank's outlet has moved.
fn dip_near_tank(route: Route) -> Surge {
  steady = route.steady_heads
  var followed = Surge { duration: 1.0, highest: steady, lowest: steady, vessels: [] }
  followed.lowest[1] -= 5.0
  followed
}

// Compares both rules with the largest fall that the independent model has, from a look at every
// step.
fn expect_judged_by_largest_fall(line: Pipeline) {
  route = Route(Pipeline { ..line, time_step_s: 0.1 })
  time = line.closing_times_s[0]
  openings = List.filled_by(302, step => model.opening(line, time, 0.1 * F64(step)))
  var fall = 1.0 - openings[1]
  for step in 2..openings.size { fall = max(fall, openings[step - 1] - openings[step]) }

  expect needs_caution(route, time) == (fall > 0.02)
  followed = dip_near_tank(route)
  at_once = with_spots(Route(Pipeline { ..route.line, valve: none }), 0.0, followed)
  expect at_once != followed
  expect with_spots(route, time, followed) == if fall > 0.5 { at_once } else { followed }
}

test "any real valve is judged by its largest fall in a step" (shape: ValveShape, tenths: u8) {
  line = Pipeline { ..village(), flow_l_s: each(0.5, 15.0) }
  expect_judged_by_largest_fall(shape.fitted_to(line, F64(tenths) / 10.0))
}

test "so is a nearly even one, on either side of a half and of a fiftieth" {
  time = each(0.0, 0.15, 0.199, 0.204, 0.99, 1.02, 4.95, 5.1)
  valve = with_curve([(100.0, 61.0)])
  expect_judged_by_largest_fall(Pipeline { ..village(), closing_times_s: [time], valve })
}

test "an ideal valve is sudden in under 50 steps, and not in just 50, however floats round them" {
  milliseconds = each(1..=40)
  route = Route(Pipeline { ..village(), time_step_s: F64(milliseconds) / 1000.0 })
  expect needs_caution(route, F64(50 * milliseconds) / 1000.0 - 1e-9)
  expect not needs_caution(route, F64(50 * milliseconds) / 1000.0)
}

test "a cliff in the curve is sudden however long the travel takes" {
  valve = with_curve([(40.0, each(0.0, 40.0)), (40.000000000001, 900.0), (100.0, 900.0)])
  expect needs_caution(Route(Pipeline { ..village(), valve }), each(10.0, 1e4, 1e9))
}

test "a brief fall of 0.036 is sudden inside one step, and not if it straddles two" {
  // The travel takes 100 s, so this cliff lasts 0.02 s, and one at 50% is centered on a step's end.
  (percent, is_cautioned) = each((50.0, false), (50.05, true))
  valve = with_curve([(percent - 0.01, 40.0), (percent + 0.01, 42.2), (100.0, 61.0)])
  line = Pipeline { ..village(), closing_times_s: [100.0], time_step_s: 0.1, valve }
  middle = 100.0 - percent
  fall = model.opening(line, 100.0, middle - 0.01) - model.opening(line, 100.0, middle + 0.01)
  expect fall.is_near(0.036, 0.001)
  expect needs_caution(Route(line), 100.0) == is_cautioned
}

test "either stage of a long travel can be the sudden one" {
  (time_s, to_open_percent, is_cautioned) =
    each((0.001, 2.0, true), (299.99, 10.0, true), (0.001, 50.0, false), (5.0, 10.0, false))
  valve = GivenValve { ..gate(), first_stage: FirstStage { time_s, to_open_percent } }
  route = Route(Pipeline { ..village(), closing_times_s: [300.0], valve })
  expect needs_caution(route, 300.0) == is_cautioned
}

test "a vessel at a real valve spares it both rules" {
  var line = Pipeline { ..village(), valve: gate() }
  line.sections[2].air_vessel = AirVessel { volume_l: 900.0, air_l: 300.0 }
  route = Route(line)
  expect not needs_caution(route, 0.01)
  expect with_spots(route, 0.01, dip_near_tank(route)) == dip_near_tank(route)
}
