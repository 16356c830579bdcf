// The parts of a report, in the order that they're printed. advice.tests has the last.
import ./model
import ./pipeline { AirVessel, Section, Tank }
import ./samples {
  Shapes, ValveShape, generated, low_tank, pipe, slow_village, textbook, village, with_curve,
}

fn number_in(word: Str) -> F64 {
  word.trim_suffix("%").to_float() else panic("it's not a number")
}

expect rounded(0.0048319, 4) == "0.004832"
expect rounded(-12.351, 3) == "-12.4"
expect rounded(2.0, 3) == "2"

// ## The notice of a slow job

test "a slow job is announced, and an ordinary one isn't" {
  var line = village()
  expect slow_notice(line, Grid(line)) is none
  line.sections[0].length_m = 0.1
  expect slow_notice(line, Grid(line)) is some(notice) and notice.contains(" million steps of ")
}

test "the notice starts at 50 billion updates, and names the step that would be chosen" {
  // These two come to 47 billion, and then to 52 billion.
  var line = Pipeline { ..slow_village(), closing_times_s: [15.0, 20.0] }
  expect slow_notice(line, Grid(line)) is none
  line.closing_times_s = [15.0, 100.0]
  expect slow_notice(line, Grid(line))
    == "this will take a while: about 4.4 million steps of 11866 points. "
      + "A time_step_s above 0.00471 is quicker, but gives only a rough look."
}

test "a time that's listed again adds no work" {
  line = Pipeline { ..slow_village(), closing_times_s: [15.0, 15.0, 15.0] }
  expect slow_notice(line, Grid(line)) is none
}

test "the step that a notice names isn't coarse, and one just above it is" (shapes: Shapes) {
  line = Pipeline {
    ..generated(shapes),
    closing_times_s: [1e12],
    time_step_s: each(none, 1e-5, 0.1),
  }

  notice = slow_notice(line, Grid(line)) else panic("it's slow")
  rest = notice.cut_text(" above ").1 else panic("it names a step")
  named = number_in(rest.cut(' ').0)
  expect not Grid(Pipeline { ..line, time_step_s: named }).is_coarse
  expect Grid(Pipeline { ..line, time_step_s: 1.0011 * named }).is_coarse
}

// ## The table of cells

test "an adjusted wave speed is reported" {
  line = Pipeline { ..textbook(), time_step_s: 0.3 }
  expect cells(line, Grid(line)) == """
    Section  Length  Cells  Wave speed        Used  Adjustment
          1  1000 m      3    1000 m/s  1111.1 m/s      +11.1%
    The time step is 0.3 s.

    """
}

test "even a tiny adjustment is reported" {
  line = Pipeline { ..textbook(), time_step_s: 0.0010000001 }
  expect cells(line, Grid(line)).contains(" -0.00001%\n")
  expect cells(textbook(), Grid(textbook())).contains(" none\n")
}

test "each section's printed speed and adjustment follow from its printed cells" (
  shapes: Shapes,
  milliseconds: u8,
) {
  time_step = (1.0 + F64(milliseconds)) / 1000.0
  line = Pipeline { ..generated(shapes), time_step_s: time_step }
  rows = cells(line, Grid(line)).lines().map(row => row.words().map(word => "{word}"))
  expect rows.size == line.sections.size + 2
  for index, section in line.sections {
    [_, length, _, count, given, _, used, _, adjustment] = rows[index + 1] else panic("a bad row")
    expect number_in(length) == section.length_m and number_in(given) == section.wave_speed_m_s
    speed = section.length_m / (F64(count.to_int() else panic("it's not whole")) * time_step)
    expect number_in(used).is_near(speed, 0.0501)
    percent = 100.0 * (speed / section.wave_speed_m_s - 1.0)
    told = if adjustment == "none" { 0.0 } else { number_in(adjustment) }
    expect told.is_near(percent, 0.00501 * percent.abs() + 1e-10)
  }
}

// ## The time step

pub fn printed_step(line: Pipeline) -> F64 {
  text = cells(line, Grid(line))
  rest = text.cut_text("The time step is ").1 else panic("it names a step")
  number_in(rest.cut(' ').0)
}

test "a chosen step is rounded down, but not over a rounding error, and a given one isn't" {
  var line = Pipeline { ..textbook(), time_step_s: none }
  line.sections[0].length_m = 2449.4
  expect printed_step(line) == 0.004898
  expect printed_step(Pipeline { ..line, time_step_s: 0.0048988 }) == 0.004899
  line.sections[0].length_m = 60.0
  expect printed_step(line) == 0.00012
}

test "a chosen step is safe to give back as it's printed" (shapes: Shapes) {
  line = Pipeline { ..generated(shapes), time_step_s: none }
  expect not Grid(Pipeline { ..line, time_step_s: printed_step(line) }).is_coarse
  expect Grid(Pipeline { ..line, time_step_s: 1.0011 * printed_step(line) }).is_coarse
}

test "so is a quarter of it, which checks a cautioned time" (shapes: Shapes) {
  line = Pipeline { ..generated(shapes), time_step_s: none }
  expect not Grid(Pipeline { ..line, time_step_s: printed_step(line) / 4.0 }).is_coarse
}

// ## Where a real valve throttles

test "the flow settles at 90% and 50% at the printed positions" (
  shapes: Shapes,
  shape: ValveShape,
) {
  line = shape.fitted_to(generated(shapes), 10.0)
  text = throttling(Route(line))
  percents = text.words().filter(word => word.has('%')).map(word => number_in(word.cut('%').0))
  for index, share in [0.9, 0.5] {
    expect model.settled_flow(line, percents[index] - 0.0501) <= share
    expect model.settled_flow(line, percents[index] + 0.0501) > share
  }
}

test "a tie goes to the most open, on a flat part of the curve or between two decimals" {
  // There's no friction, and the open valve takes 1/4 of the 4 bar. At half the flow the outlet
  // takes 3/4 of a bar, and leaves the valve 3.25.
  var line = Pipeline { ..textbook(), flow_l_s: F64(each(1..40)) }
  line.tank.water_level_m = 400.0 / 9.80665
  full = 3.6 * line.flow_l_s
  half = full / 2.0 / 3.25.sqrt()
  line.valve = with_curve([(10.0, half), (30.0, half), (100.0, full)])
  expect throttling(Route(line)).ends_with("by half at 30.0%.\n")
  line.valve = with_curve([(20.15, half), (100.0, full)])
  expect throttling(Route(line)).ends_with("by half at 20.2%.\n")
}

// ## The table of runs

expect bar(10.00001, :ceiling) == "10.01 bar"
expect bar(-0.00001, :floor) == "-0.01 bar"

test "each run has a row, and one that vaporizes is flagged" {
  var line = Pipeline { ..textbook(), tank: low_tank }
  line.sections[0].max_pressure_bar = 12
  study = Study(Route(line))
  expect runs(study) == """
    Closing    Highest      at     Lowest      at  Result
        0 s  14.91 bar     0 m  -5.10 bar     0 m  VAPORIZES at 0 m, too high at 0 m
        4 s   8.67 bar  1000 m   1.83 bar  1000 m  within limits
        8 s   6.42 bar  1000 m   3.48 bar  1000 m  within limits
    Where water vaporizes, the real pressures differ, and the peaks may be far higher.

    """
  expect recommendation(Study(Route(Pipeline { ..line, time_step_s: none }))) == """
    Recommended closing time: 4 s, with the valve's opening shrinking at an even rate.
    Caution: with no friction the waves never die down, so a higher peak may come later.

    """
}

test "a run's row bounds all its pressures, to the next hundredth of a bar" (shapes: Shapes) {
  study = Study(Route(generated(shapes)))
  rows = runs(study).lines().map(row => row.words().map(word => "{word}"))
  for index, run in study.runs {
    [time, _, highest, _, _, _, lowest, ..] = rows[index + 1] else panic("a bad row")
    expect number_in(time) == run.closing_time
    (most, least) = (number_in(highest), number_in(lowest))
    pressures =
      run.points.flat_map(point => [point.lowest, point.highest].map(had => F64(had.units) / 1e5))
    expect pressures.all(had => least <= had <= most)
    expect pressures.any(had => had > most - 0.01) and pressures.any(had => had < least + 0.01)
  }
}

test "a vessel cushions a sudden closing, unless it's so small that it empties" {
  var line = Pipeline { ..textbook(), closing_times_s: [0.0] }
  line.sections[0].air_vessel = AirVessel { volume_l: 700.0, air_l: 500.0 }
  expect runs(Study(Route(line))).contains("within limits")
  line.sections[0].air_vessel = AirVessel { volume_l: 550.0, air_l: 500.0 }
  expect runs(Study(Route(line))).contains("  air vessel empties at 1000 m\n")
}

test "of two vessels that empty, the one that's 11% too small is named, and not the one at 0.3%" {
  set_time_limit(120s)
  line = Pipeline {
    tank: Tank { water_level_m: 30.0, outlet_height_m: 0.0 },
    sections: [
      Section { ..pipe(500.0), air_vessel: AirVessel { volume_l: 107.0, air_l: 100.0 } },
      Section { ..pipe(500.0), air_vessel: AirVessel { volume_l: 505.0, air_l: 500.0 } },
    ],
    flow_l_s: 30.0,
    closing_times_s: [2.0],
  }

  study = Study(Route(line))
  expect study.runs[0].vessels.all(vessel => vessel.most_air_l > vessel.volume_l)
  expect runs(study) == """
    Closing   Highest      at    Lowest      at  Result
        2 s  4.70 bar  1000 m  2.02 bar  1000 m  air vessel empties at 1000 m

    """
}
