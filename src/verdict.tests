// A run whose middle point has these pressures, and may have from `min_allowed` to 10 bar.
fn run(closing_time: F64, lowest: Bar, highest: Bar, min_allowed: Bar = 0) -> Run {
  calm = Point { lowest: 4, highest: 12 }
  roomy = Limits { min_allowed: 0, max_allowed: 16 }
  Run {
    closing_time,
    vapor_pressure: -0.99,
    points: [calm, Point { lowest, highest }, calm],
    limits: Frozen.of([roomy, Limits { min_allowed, max_allowed: 10 }, roomy]),
    vessels: [],
  }
}

test "a pressure may reach a limit, but not pass it" {
  expect run(1.0, 0, 10).passes()
  expect run(1.0, 0, 10.00001).faults() == Faults { too_high: 1 }
  expect run(1.0, -0.00001, 10).faults() == Faults { too_low: 1 }
}

test "a run that vaporizes is never recommended, however low the pipe's limit is" {
  boiling = run(1.0, -0.99, 5, min_allowed: -5)
  expect boiling.faults() == Faults { vaporizes: 1 }
  expect shortest_passing([boiling, run(2.0, -0.98999, 5, min_allowed: -5)]) == 1
}

test "the shortest time that passes is chosen, in any order, and the first of a tie" {
  expect shortest_passing([
    run(9.0, 1, 5),
    run(1.0, 1, 11),
    run(3.0, 1, 5),
    run(5.0, 1, 11),
    run(3.0, 1, 5),
  ]) == 2
  expect shortest_passing([run(1.0, 1, 11)]) is none
  expect shortest_passing([]) is none
}

test "a run that empties an air vessel doesn't pass" {
  (most_air_l, passes) = each((99.9, true), (100.0, false), (F64.nan(), false))
  vessel = VesselUse { point: 2, most_air_l, volume_l: 100.0 }
  expect Run { ..run(1.0, 1, 5), vessels: [vessel] }.passes() == passes
}

test "a fault is reported where it's worst, and at the first of a tie" {
  var high = run(1.0, 1, 12)
  high.points[2].highest = 18
  expect high.faults().too_high == 1
  high.points[2].highest = 18.00001
  expect high.faults().too_high == 2
}

test "the vessel that's named is the worst by share and not by liters, and the first of a tie" {
  (last_air_l, named) = each((1100.0, 1), (1200.0, 1), (1200.001, 2))
  vessels: List<VesselUse> = [
    VesselUse { point: 0, most_air_l: 100.0, volume_l: 100.0 },
    VesselUse { point: 1, most_air_l: 12.0, volume_l: 10.0 },
    VesselUse { point: 2, most_air_l: last_air_l, volume_l: 1000.0 },
  ]
  expect Run { ..run(1.0, 1, 5), vessels }.faults().empties == named
}

test "a run only just passes if a point comes within 5% of its own swing, and not at just 5%" {
  expect not run(1.0, 4.75, 9.75).only_just_passes()
  expect run(1.0, 4.74999, 9.75).only_just_passes()
  expect not run(1.0, 0.25, 5.25).only_just_passes()
  expect run(1.0, 0.25, 5.25001).only_just_passes()
  expect not run(1.0, -0.74, 4.26, min_allowed: -5).only_just_passes()
  expect run(1.0, -0.74, 4.26001, min_allowed: -5).only_just_passes()
}

test "a point that never moves may rest on its limit, as a tank's outlet can" {
  expect not run(1.0, 0, 0).only_just_passes()
}

test "a run only just passes if any vessel's water falls below 5%, and not at just 5%" {
  (most_air_l, is_close) = each((665.0, false), (665.001, true))
  var vessels = List.filled(2, VesselUse { point: 2, most_air_l: 10.0, volume_l: 700.0 })
  vessels[each(0, 1)].most_air_l = most_air_l
  expect Run { ..run(1.0, 1, 5), vessels }.only_just_passes() == is_close
}
