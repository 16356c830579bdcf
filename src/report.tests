import ./model
import ./pipeline { AirVessel, Section, Tank }
import ./samples { Shapes, ValveShape, gate, generated, textbook, village, with_curve }

expect rounded(0.0048319, 4) == "0.004832"
expect rounded(-12.351, 3) == "-12.4"
expect rounded(2.0, 3) == "2"

test "an adjusted wave speed is reported" {
  line = Pipeline { ..textbook(), time_step_s: 0.3 }
  expect cells(line, Grid(line)) == """
    Section  Length  Cells  Wave speed        Used  Adjustment
          1  1000 m      3    1000 m/s  1111.1 m/s      +11.1%
    The time step is 0.3 s.

    """
}

test "even a tiny adjustment is reported" {
  line = Pipeline { ..textbook(), time_step_s: 0.0010000001 }
  expect cells(line, Grid(line)).contains(" -0.00001%\n")
  expect cells(textbook(), Grid(textbook())).contains(" none\n")
}

fn number_in(word: Str) -> F64 {
  word.trim_suffix("%").to_float() else panic("it's not a number")
}

test "each section's printed speed and adjustment follow from its printed cells" (
  shapes: Shapes,
  milliseconds: u8,
) {
  time_step = (1.0 + F64(milliseconds)) / 1000.0
  line = Pipeline { ..generated(shapes), time_step_s: time_step }
  rows = cells(line, Grid(line)).lines().map(row => row.words().map(word => "{word}"))
  expect rows.size == line.sections.size + 2
  for index, section in line.sections {
    [_, length, _, count, given, _, used, _, adjustment] = rows[index + 1] else panic("a bad row")
    expect number_in(length) == section.length_m and number_in(given) == section.wave_speed_m_s
    speed = section.length_m / (F64(count.to_int() else panic("it's not whole")) * time_step)
    expect number_in(used).is_near(speed, 0.0501)
    percent = 100.0 * (speed / section.wave_speed_m_s - 1.0)
    told = if adjustment == "none" { 0.0 } else { number_in(adjustment) }
    expect told.is_near(percent, 0.00501 * percent.abs() + 1e-10)
  }
}

fn printed_step(line: Pipeline) -> F64 {
  text = cells(line, Grid(line))
  rest = text.cut_text("The time step is ").1 else panic("it names a step")
  number_in(rest.cut(' ').0)
}

test "a chosen step is rounded down, but not over a rounding error, and a given one isn't" {
  var line = Pipeline { ..textbook(), time_step_s: none }
  line.sections[0].length_m = 2449.4
  expect printed_step(line) == 0.004898
  expect printed_step(Pipeline { ..line, time_step_s: 0.0048988 }) == 0.004899
  line.sections[0].length_m = 60.0
  expect printed_step(line) == 0.00012
}

test "a chosen step is safe to give back as it's printed" (shapes: Shapes) {
  line = Pipeline { ..generated(shapes), time_step_s: none }
  expect not Grid(Pipeline { ..line, time_step_s: printed_step(line) }).is_coarse
  expect Grid(Pipeline { ..line, time_step_s: 1.0011 * printed_step(line) }).is_coarse
}

test "so is a quarter of it, which checks a cautioned time" (shapes: Shapes) {
  line = Pipeline { ..generated(shapes), time_step_s: none }
  expect not Grid(Pipeline { ..line, time_step_s: printed_step(line) / 4.0 }).is_coarse
}

expect bar(10.00001, :ceiling) == "10.01 bar"
expect bar(-0.00001, :floor) == "-0.01 bar"

test "each run has a row, and one that vaporizes is flagged" {
  var line = textbook()
  line.tank.water_level_m = 50.0
  line.sections[0].max_pressure_bar = 12
  study = Study(Route(line))
  expect runs(study) == """
    Closing    Highest      at     Lowest      at  Result
        0 s  14.91 bar     0 m  -5.10 bar     0 m  VAPORIZES at 0 m, too high at 0 m
        4 s   8.67 bar  1000 m   1.83 bar  1000 m  within limits
        8 s   6.42 bar  1000 m   3.48 bar  1000 m  within limits
    Where water vaporizes, the real pressures differ, and the peaks may be far higher.

    """
  expect recommendation(Study(Route(Pipeline { ..line, time_step_s: none }))) == """
    Recommended closing time: 4 s, with the valve's opening shrinking at an even rate.
    Caution: with no friction the waves never die down, so a higher peak may come later.

    """
}

test "a run's row bounds all its pressures, to the next hundredth of a bar" (shapes: Shapes) {
  study = Study(Route(generated(shapes)))
  rows = runs(study).lines().map(row => row.words().map(word => "{word}"))
  for index, run in study.runs {
    [time, _, highest, _, _, _, lowest, ..] = rows[index + 1] else panic("a bad row")
    expect number_in(time) == run.closing_time
    (most, least) = (number_in(highest), number_in(lowest))
    pressures =
      run.points.flat_map(point => [point.lowest, point.highest].map(had => F64(had.units) / 1e5))
    expect pressures.all(had => least <= had <= most)
    expect pressures.any(had => had > most - 0.01) and pressures.any(had => had < least + 0.01)
  }
}

test "a vessel cushions a sudden closing, unless it's so small that it empties" {
  var line = Pipeline { ..textbook(), closing_times_s: [0.0] }
  line.sections[0].air_vessel = AirVessel { volume_l: 700.0, air_l: 500.0 }
  expect runs(Study(Route(line))).contains("within limits")
  line.sections[0].air_vessel = AirVessel { volume_l: 550.0, air_l: 500.0 }
  expect runs(Study(Route(line))).contains("  air vessel empties at 1000 m\n")
}

test "a longer time that fails gets a caution" {
  // With no friction, a closing that lasts a whole swing leaves less of a dip than a longer one.
  var line = Pipeline { ..textbook(), closing_times_s: [4.0, 5.0, 6.0, 20.0], time_step_s: none }
  line.sections[0].min_pressure_bar = 13
  study = Study(Route(line))
  expect runs(study).count("too low at 1000 m") == 2
  expect recommendation(study).contains("These fail: 5 s, 6 s.")
}

test "a coarse step gives a rough look when it's why no time will do" {
  // Three cells make the wave 11% faster, and so the surge 11% larger.
  var line = Pipeline { ..textbook(), closing_times_s: [1.0], time_step_s: none }
  line.sections[0].max_pressure_bar = 25
  expect Study(Route(line)).recommended == 0

  line.time_step_s = 0.3
  expect recommendation(Study(Route(line))) == """
    Rough look only: time_step_s is coarse, and may miss peaks. Leave it out for a recommendation.

    """
}

test "shutting at once, past a small vessel, gets a caution, since finer cells find more" {
  set_time_limit(120s)
  pipe = Section { ..textbook().sections[0], friction_factor: 0.02, max_pressure_bar: 19.8 }
  vessel = AirVessel { volume_l: 100.0, air_l: 10.0 }
  line = Pipeline {
    ..textbook(),
    sections: [
      Section { ..pipe, length_m: 700.0, air_vessel: vessel },
      Section { ..pipe, length_m: 70.0 },
    ],
    flow_l_s: 5.0,
    closing_times_s: [0.0],
    time_step_s: none,
  }

  study = Study(Route(line))
  finer = Pipeline { ..line, time_step_s: study.route.grid.time_step / 2.0 }
  expect Study(Route(finer)).recommended is none
  expect recommendation(study) == """
    Recommended closing time: 0 s, with the valve's opening shrinking at an even rate.
    Caution: a closing this sudden can make brief peaks that the cells miss.
    Caution: this time only just passes, and a later or briefer peak could break a limit.

    """
}

test "a closing of 50 steps gets no caution, and nor does a sudden one behind a vessel" {
  var line = Pipeline { ..textbook(), flow_l_s: 5.0, time_step_s: 0.002 }
  (closing_time, has_vessel, is_cautioned) =
    each((0.019, false, true), (0.099, false, true), (0.1, false, false), (0.0, true, false))
  line.closing_times_s = [closing_time]
  if has_vessel {
    line.sections[0].air_vessel = AirVessel { volume_l: 100.0, air_l: 10.0 }
  }

  advice = recommendation(Study(Route(line)))
  expect advice.starts_with("Recommended")
  expect advice.trim_suffix(friction_caution).contains("Caution") == is_cautioned
}

test "a vessel at the valve smooths a sudden closing, whatever other vessels there are" {
  var line = Pipeline { ..village(), closing_times_s: [0.0] }
  line.sections[0].air_vessel = AirVessel { volume_l: 900.0, air_l: 300.0 }
  line.sections[2].air_vessel = AirVessel { volume_l: 3000.0, air_l: 1600.0 }
  study = Study(Route(line))
  expect runs(study).ends_with("0 s  10.19 bar  2790 m  0.58 bar  0 m  within limits\n")
  expect recommendation(study)
    == "Recommended closing time: 0 s, with the valve's opening shrinking at an even rate.\n"
}

test "a slow job is announced, and an ordinary one isn't" {
  var line = village()
  expect slow_notice(line, Grid(line)) is none
  line.sections[0].length_m = 0.1
  expect slow_notice(line, Grid(line)) is some(notice) and notice.contains(" million steps of ")
}

test "the notice starts at 50 billion updates, and names the step that would be chosen" {
  // These two come to 47 billion, and then to 52 billion.
  var line = Pipeline { ..village(), closing_times_s: [15.0, 20.0], time_step_s: 0.0002 }
  expect slow_notice(line, Grid(line)) is none
  line.closing_times_s = [15.0, 100.0]
  expect slow_notice(line, Grid(line))
    == "this will take a while: about 4.4 million steps of 11866 points. "
      + "A time_step_s above 0.00471 is quicker, but gives only a rough look."
}

test "a time that's listed again adds no work" {
  line = Pipeline { ..village(), closing_times_s: [15.0, 15.0, 15.0], time_step_s: 0.0002 }
  expect slow_notice(line, Grid(line)) is none
}

test "the step that a notice names isn't coarse, and one just above it is" (shapes: Shapes) {
  line = Pipeline {
    ..generated(shapes),
    closing_times_s: [1e12],
    time_step_s: each(none, 1e-5, 0.1),
  }

  notice = slow_notice(line, Grid(line)) else panic("it's slow")
  rest = notice.cut_text(" above ").1 else panic("it names a step")
  named = number_in(rest.cut(' ').0)
  expect not Grid(Pipeline { ..line, time_step_s: named }).is_coarse
  expect Grid(Pipeline { ..line, time_step_s: 1.0011 * named }).is_coarse
}

test "a time that only just passes is recommended, with a caution" {
  var line = Pipeline { ..village(), closing_times_s: [10.0, 15.0, 20.0] }
  line.sections[2].max_pressure_bar = 10.4  // Closing in 15 s reaches 10.27.
  expect recommendation(Study(Route(line))) == """
    Recommended closing time: 15 s, with the valve's opening shrinking at an even rate.
    Caution: this time only just passes, and a later or briefer peak could break a limit.

    """
}

test "a dip that nearly vaporizes gets a caution, and so does a pipe with no friction" {
  var line = Pipeline {
    ..textbook(),
    flow_l_s: 17.5,
    closing_times_s: [1.0, 8.0],
    time_step_s: 0.0016,
  }

  line.tank.water_level_m = 50.0
  line.sections[0] = Section { ..line.sections[0], min_pressure_bar: -2, max_pressure_bar: 16 }
  expect recommendation(Study(Route(line))) == """
    Recommended closing time: 1 s, with the valve's opening shrinking at an even rate.
    Caution: this time only just passes, and a later or briefer peak could break a limit.
    Caution: with no friction the waves never die down, so a higher peak may come later.

    """
}

test "friction in any one section spares that caution, and so does recommending nothing" {
  var line = Pipeline { ..village(), closing_times_s: [2.0] }
  for edit section in line.sections { section.friction_factor = 0.0 }
  expect recommendation(Study(Route(line)))
    == "No tried closing time keeps the pipe within its limits.\n"

  line.closing_times_s = [60.0]
  line.sections[each(0..3)].friction_factor = 0.02
  advice = recommendation(Study(Route(line)))
  expect advice.starts_with("Recommended") and not advice.contains("Caution")
}

test "a vessel that nearly empties gets a caution, and one that starts at 5% and fills doesn't" {
  (air_l, closing_time, is_cautioned) =
    each((600.0, 5.0, true), (550.0, 5.0, false), (665.0, 300.0, false), (665.1, 300.0, true))
  var line = Pipeline { ..village(), closing_times_s: [closing_time] }
  line.sections[2].max_pressure_bar = 16
  line.sections[2].air_vessel = AirVessel { volume_l: 700.0, air_l }
  advice = recommendation(Study(Route(line)))
  expect advice.starts_with("Recommended") and advice.contains(margin_caution) == is_cautioned
}

test "the village's gate valve needs 300 s at one speed" {
  line = Pipeline { ..village(), closing_times_s: [15.0, 120.0, 240.0, 300.0], valve: gate() }
  study = Study(Route(line))
  expect throttling(study.route).ends_with(" at 8.7% open, and by half at 2.4%.\n")
  expect runs(study) == """
    Closing    Highest      at      Lowest      at  Result
       15 s  24.57 bar  2790 m  -12.54 bar  1937 m  VAPORIZES at 1937 m, too high at 2790 m
      120 s  15.98 bar  2790 m   -2.54 bar  1550 m  VAPORIZES at 1550 m, too high at 2790 m
      240 s  11.57 bar  2790 m    0.27 bar  1550 m  too high at 2790 m
      300 s  10.61 bar  2790 m    0.58 bar     0 m  within limits
    Where water vaporizes, the real pressures differ, and the peaks may be far higher.

    """
  expect recommendation(study)
    == "Recommended closing time: 300 s, for the valve's whole travel at one speed.\n"
}

test "a vessel comes before a real valve, and smooths its closing" {
  valve = with_curve([
    (0.0, 0.0),
    (5.0, 0.0),
    (20.0, 70.0),
    (40.0, 300.0),
    (60.0, 800.0),
    (80.0, 1750.0),
    (100.0, 2700.0),
  ])
  var line = Pipeline { ..village(), closing_times_s: [5.0, 30.0, 90.0], valve }
  line.sections[1].length_m = 665.0
  line.sections[2].max_pressure_bar = 16
  line.sections[2].air_vessel = AirVessel { volume_l: 700.0, air_l: 600.0 }
  study = Study(Route(line))
  expect printed_step(line) == 0.004739
  expect throttling(study.route).ends_with(" at 23.7% open, and by half at 11.8%.\n")
  expect runs(study) == """
    Closing    Highest      at    Lowest   at  Result
        5 s  13.10 bar  2805 m  0.58 bar  0 m  within limits
       30 s  12.80 bar  2805 m  0.58 bar  0 m  within limits
       90 s  11.30 bar  2805 m  0.58 bar  0 m  within limits

    """
  expect recommendation(study) == """
    Recommended closing time: 5 s, for the valve's whole travel at one speed.
    Caution: this time only just passes, and a later or briefer peak could break a limit.

    """
}

test "a trickle through a large valve is cut suddenly, even in a travel of 15 s" {
  var line = Pipeline {
    ..village(),
    flow_l_s: 2.0,
    closing_times_s: [2.0, 5.0, 15.0, 30.0],
    valve: gate(),
  }

  line.sections[0].min_pressure_bar = 0.2
  study = Study(Route(line))
  expect throttling(study.route).ends_with(" at 0.4% open, and by half at 0.1%.\n")
  expect runs(study) == """
    Closing   Highest      at    Lowest    at  Result
        2 s  9.08 bar  2790 m  0.13 bar   0 m  too low at 0 m
        5 s  9.08 bar  2790 m  0.17 bar  16 m  too low at 16 m
       15 s  9.07 bar  2790 m  0.27 bar  27 m  within limits
       30 s  9.07 bar  2790 m  0.37 bar  38 m  within limits

    """
  expect recommendation(study) == """
    Recommended closing time: 15 s, for the valve's whole travel at one speed.
    Caution: a closing this sudden can make brief peaks that the cells miss.

    """
}

test "the flow settles at 90% and 50% at the printed positions" (
  shapes: Shapes,
  shape: ValveShape,
) {
  line = shape.fitted_to(generated(shapes), 10.0)
  text = throttling(Route(line))
  percents = text.words().filter(word => word.has('%')).map(word => number_in(word.cut('%').0))
  for index, share in [0.9, 0.5] {
    expect model.settled_flow(line, percents[index] - 0.0501) <= share
    expect model.settled_flow(line, percents[index] + 0.0501) > share
  }
}

test "a tie goes to the most open, on a flat part of the curve or between two decimals" {
  // There's no friction, and the open valve takes 1/4 of the 4 bar. At half the flow the outlet
  // takes 3/4 of a bar, and leaves the valve 3.25.
  var line = Pipeline { ..textbook(), flow_l_s: F64(each(1..40)) }
  line.tank.water_level_m = 400.0 / 9.80665
  full = 3.6 * line.flow_l_s
  half = full / 2.0 / 3.25.sqrt()
  line.valve = with_curve([(10.0, half), (30.0, half), (100.0, full)])
  expect throttling(Route(line)).ends_with("by half at 30.0%.\n")
  line.valve = with_curve([(20.15, half), (100.0, full)])
  expect throttling(Route(line)).ends_with("by half at 20.2%.\n")
}

// A 21 km main that starts steeply, and is near its full flow. Its chosen step is 0.04 s.
fn gravity_main() -> Pipeline {
  pipe = Section {
    length_m: 21_000.0,
    diameter_mm: 300.0,
    end_height_m: 0.0,
    wave_speed_m_s: 1000.0,
    friction_factor: 0.02,
    max_pressure_bar: 25,
    min_pressure_bar: -0.8,
  }

  Pipeline {
    tank: Tank { water_level_m: 101.0, outlet_height_m: 100.0 },
    sections: [Section { ..pipe, length_m: 200.0 }, pipe],
    flow_l_s: 82.0,
    closing_times_s: [1.5, 10.0],
  }
}

test "a gate valve's 1.5 s gets a caution, and a quarter of the step finds that it vaporizes" {
  set_time_limit(120s)
  line = Pipeline { ..gravity_main(), air_pressure_bar: 0.9, valve: gate() }
  study = Study(Route(line))
  expect runs(study).contains("1.5 s  20.88 bar  21200 m  -0.48 bar  40 m  within limits\n")
  expect recommendation(study) == """
    Recommended closing time: 1.5 s, for the valve's whole travel at one speed.
    Caution: a closing this sudden can make brief peaks that the cells miss.

    """

  finer = Study(Route(Pipeline { ..line, time_step_s: printed_step(line) / 4.0 }))
  expect runs(finer).contains("1.5 s  20.88 bar  21200 m  -0.97 bar  30 m  VAPORIZES at 30 m\n")
  expect finer.recommended == 1
}

test "a closing of just over 50 steps gets no caution" {
  var line = Pipeline { ..gravity_main(), flow_l_s: 10.3, closing_times_s: [2.02, 10.0] }
  line.tank = Tank { water_level_m: 53.0, outlet_height_m: 50.0 }
  for edit section in line.sections { section.diameter_mm = 150.0 }
  line.sections[0].min_pressure_bar = 0
  study = Study(Route(line))
  expect runs(study).contains("2.02 s  10.64 bar  21200 m  0.29 bar  0 m  within limits\n")
  expect recommendation(study)
    == "Recommended closing time: 2.02 s, with the valve's opening shrinking at an even rate.\n"
}

test "of two vessels that empty, the one that's 11% too small is named, and not the one at 0.3%" {
  set_time_limit(120s)
  pipe = Section {
    ..textbook().sections[0],
    length_m: 500.0,
    friction_factor: 0.02,
    max_pressure_bar: 16,
  }

  line = Pipeline {
    tank: Tank { water_level_m: 30.0, outlet_height_m: 0.0 },
    sections: [
      Section { ..pipe, air_vessel: AirVessel { volume_l: 107.0, air_l: 100.0 } },
      Section { ..pipe, air_vessel: AirVessel { volume_l: 505.0, air_l: 500.0 } },
    ],
    flow_l_s: 30.0,
    closing_times_s: [2.0],
  }

  study = Study(Route(line))
  expect study.runs[0].vessels.all(vessel => vessel.most_air_l > vessel.volume_l)
  expect runs(study) == """
    Closing   Highest      at    Lowest      at  Result
        2 s  4.70 bar  1000 m  2.02 bar  1000 m  air vessel empties at 1000 m

    """
}
