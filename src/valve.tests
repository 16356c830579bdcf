import ./samples { ValveShape, gate, with_curve }

expect ideal_opening(1.0, 4.0) == 0.75
expect ideal_opening(5.0, 4.0) == 0.0
expect ideal_opening(0.001, 0.0) == 0.0

// 10 l/s is 36 m³/h, so a Kv of 18 takes all 4 bar.
fn fitted(given: GivenValve) -> Valve { Valve(given, [35.0, 10.0, 60.0], 10.0, 4.0) }

test "Kv follows straight lines between the points, and from 0 at 0%" {
  (percent, kv) = each((0.0, 0.0), (5.0, 65.0), (10.0, 130.0), (62.5, 2100.0), (100.0, 5000.0))
  expect fitted(gate()).kv_at(percent) == kv
}

test "listing 0% changes nothing" {
  expect fitted(with_curve([(0.0, 0.0), (100.0, 36.0)])) == fitted(with_curve([(100.0, 36.0)]))
}

test "the outlet takes the pressure that the valve doesn't" {
  // Fully open, this loses 1 bar and the outlet 3. Half open, it would lose 4.
  expect fitted(with_curve([(100.0, 36.0)])).opening(5.0, 10.0).is_near((4.0 / 7.0).sqrt(), 1e-15)
  expect fitted(with_curve([(100.0, 18.0)])).opening(5.0, 10.0) == 0.5
}

test "a Kv of 0 passes nothing, even before the seat" {
  valve = fitted(with_curve([(50.0, 0.0), (100.0, 900.0)]))
  expect valve.opening(4.999, 10.0) > 0.0 and valve.opening(each(5.0, 7.0), 10.0) == 0.0
}

test "percents have to rise strictly, from 0 or more, to 100" {
  expect fitted(with_curve([])) fails Problem.bad_percents
  expect fitted(with_curve([(each(0.0, 99.9, 100.1), 50.0)])) fails Problem.bad_percents
  expect fitted(with_curve([
    (each(-1.0, 100.0, 101.0), 0.0),
    (100.0, 50.0),
  ])) fails Problem.bad_percents
  expect fitted(with_curve([
    (each(0.0, 5.0), 0.0),
    (0.0, 0.0),
    (100.0, 50.0),
  ])) fails Problem.bad_percents
}

test "Kvs have to start at 0, never fall, and end above 0" {
  expect fitted(with_curve([(100.0, each(0.0, -1.0))])) fails Problem.bad_kvs
  point = each((0.0, 1.0), (0.0, -1.0), (10.0, -1.0), (10.0, 50.1))
  expect fitted(with_curve([point, (100.0, 50.0)])) fails Problem.bad_kvs
}

expect fitted(with_curve([(100.0, 17.999)])) fails Problem.too_small

fn two_speeds(time_s: F64, to_open_percent: F64) -> Valve {
  fitted(GivenValve { ..gate(), first_stage: FirstStage { time_s, to_open_percent } })
}

test "each stage moves evenly, and the second takes what's left of the closing time" {
  (time, percent) = each((0.0, 100.0), (2.5, 55.0), (5.0, 10.0), (20.0, 5.0), (35.0, 0.0))
  expect two_speeds(5.0, 10.0).percent_at(time, 35.0) == percent
}

test "a first stage has to stop part of the way, and before every closing time" {
  expect two_speeds(5.0, each(-1.0, 0.0, 100.0, 101.0)) fails Problem.stage_percent
  expect two_speeds(each(-1.0, 0.0, 10.0, 20.0), 10.0) fails Problem.stage_time
}

test "any valve starts at the steady flow, never opens, and is shut on time" (shape: ValveShape) {
  valve = Valve(shape.valve(10.0), [10.0], each(1e-300, 0.01, 15.0), 4.0)
  openings = List.filled_by(202, tick => valve.opening(F64(tick) / 20.0, 10.0))
  expect openings[0] == 1.0 and openings[200] == 0.0
  for tick in 1..openings.size { expect 0.0 <= openings[tick] <= openings[tick - 1] }
}
