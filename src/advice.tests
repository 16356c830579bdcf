// The advice that ends a report, and each of its cautions.
import ./pipeline { AirVessel, Pipeline, Section, Tank }
import ./report { printed_step, recommendation, runs, throttling }
import ./route { Route }
import ./samples { fine_textbook, gate, low_tank, pipe, textbook, village, with_curve }
import ./study { Study }

const margin_caution =
  "Caution: this time only just passes, and a later or briefer peak could break a limit.\n"

const friction_caution =
  "Caution: with no friction the waves never die down, so a higher peak may come later.\n"

// ## With a real valve

test "the village's gate valve needs 300 s at one speed" {
  line = Pipeline { ..village(), closing_times_s: [15.0, 120.0, 240.0, 300.0], valve: gate() }
  study = Study(Route(line))
  expect throttling(study.route).ends_with(" at 8.7% open, and by half at 2.4%.\n")
  expect runs(study) == """
    Closing    Highest      at      Lowest      at  Result
       15 s  24.57 bar  2790 m  -12.54 bar  1937 m  VAPORIZES at 1937 m, too high at 2790 m
      120 s  15.98 bar  2790 m   -2.54 bar  1550 m  VAPORIZES at 1550 m, too high at 2790 m
      240 s  11.57 bar  2790 m    0.27 bar  1550 m  too high at 2790 m
      300 s  10.61 bar  2790 m    0.58 bar     0 m  within limits
    Where water vaporizes, the real pressures differ, and the peaks may be far higher.

    """
  expect recommendation(study)
    == "Recommended closing time: 300 s, for the valve's whole travel at one speed.\n"
}

test "a vessel comes before a real valve, and smooths its closing" {
  valve = with_curve([
    (0.0, 0.0),
    (5.0, 0.0),
    (20.0, 70.0),
    (40.0, 300.0),
    (60.0, 800.0),
    (80.0, 1750.0),
    (100.0, 2700.0),
  ])
  var line = Pipeline { ..village(), closing_times_s: [5.0, 30.0, 90.0], valve }
  line.sections[1].length_m = 665.0
  line.sections[2].max_pressure_bar = 16
  line.sections[2].air_vessel = AirVessel { volume_l: 700.0, air_l: 600.0 }
  study = Study(Route(line))
  expect printed_step(line) == 0.004739
  expect throttling(study.route).ends_with(" at 23.7% open, and by half at 11.8%.\n")
  expect runs(study) == """
    Closing    Highest      at    Lowest   at  Result
        5 s  13.10 bar  2805 m  0.58 bar  0 m  within limits
       30 s  12.80 bar  2805 m  0.58 bar  0 m  within limits
       90 s  11.30 bar  2805 m  0.58 bar  0 m  within limits

    """
  expect recommendation(study) == """
    Recommended closing time: 5 s, for the valve's whole travel at one speed.
    Caution: this time only just passes, and a later or briefer peak could break a limit.

    """
}

// ## With a coarse step

test "a coarse step gives a rough look when it's why no time will do" {
  // Three cells make the wave 11% faster, and so the surge 11% larger.
  var line = Pipeline { ..textbook(), closing_times_s: [1.0], time_step_s: none }
  line.sections[0].max_pressure_bar = 25
  expect Study(Route(line)).recommended == 0

  line.time_step_s = 0.3
  expect recommendation(Study(Route(line))) == """
    Rough look only: time_step_s is coarse, and may miss peaks. Leave it out for a recommendation.

    """
}

// ## The caution that slower isn't always safer

test "a longer time that fails gets a caution" {
  // With no friction, a closing that lasts a whole swing leaves less of a dip than a longer one.
  var line = Pipeline { ..textbook(), closing_times_s: [4.0, 5.0, 6.0, 20.0], time_step_s: none }
  line.sections[0].min_pressure_bar = 13
  study = Study(Route(line))
  expect runs(study).count("too low at 1000 m") == 2
  expect recommendation(study).contains("These fail: 5 s, 6 s.")
}

// ## The caution for a sudden closing

test "a closing of 50 steps gets no caution, and nor does a sudden one behind a vessel" {
  var line = Pipeline { ..fine_textbook(), flow_l_s: 5.0 }
  (closing_time, has_vessel, is_cautioned) =
    each((0.019, false, true), (0.099, false, true), (0.1, false, false), (0.0, true, false))
  line.closing_times_s = [closing_time]
  if has_vessel {
    line.sections[0].air_vessel = AirVessel { volume_l: 100.0, air_l: 10.0 }
  }

  advice = recommendation(Study(Route(line)))
  expect advice.starts_with("Recommended")
  expect advice.trim_suffix(friction_caution).contains("Caution") == is_cautioned
}

test "a vessel at the valve smooths a sudden closing, whatever other vessels there are" {
  var line = Pipeline { ..village(), closing_times_s: [0.0] }
  line.sections[0].air_vessel = AirVessel { volume_l: 900.0, air_l: 300.0 }
  line.sections[2].air_vessel = AirVessel { volume_l: 3000.0, air_l: 1600.0 }
  study = Study(Route(line))
  expect runs(study).ends_with("0 s  10.19 bar  2790 m  0.58 bar  0 m  within limits\n")
  expect recommendation(study)
    == "Recommended closing time: 0 s, with the valve's opening shrinking at an even rate.\n"
}

test "shutting at once, past a small vessel, gets a caution, since finer cells find more" {
  set_time_limit(120s)
  vessel = AirVessel { volume_l: 100.0, air_l: 10.0 }
  line = Pipeline {
    ..textbook(),
    sections: [
      Section { ..pipe(700.0, max_bar: 19.8), air_vessel: vessel },
      pipe(70.0, max_bar: 19.8),
    ],
    flow_l_s: 5.0,
    closing_times_s: [0.0],
    time_step_s: none,
  }

  study = Study(Route(line))
  finer = Pipeline { ..line, time_step_s: study.route.grid.time_step / 2.0 }
  expect Study(Route(finer)).recommended is none
  expect recommendation(study) == """
    Recommended closing time: 0 s, with the valve's opening shrinking at an even rate.
    Caution: a closing this sudden can make brief peaks that the cells miss.
    Caution: this time only just passes, and a later or briefer peak could break a limit.

    """
}

test "a trickle through a large valve is cut suddenly, even in a travel of 15 s" {
  var line = Pipeline {
    ..village(),
    flow_l_s: 2.0,
    closing_times_s: [2.0, 5.0, 15.0, 30.0],
    valve: gate(),
  }

  line.sections[0].min_pressure_bar = 0.2
  study = Study(Route(line))
  expect throttling(study.route).ends_with(" at 0.4% open, and by half at 0.1%.\n")
  expect runs(study) == """
    Closing   Highest      at    Lowest    at  Result
        2 s  9.08 bar  2790 m  0.13 bar   0 m  too low at 0 m
        5 s  9.08 bar  2790 m  0.17 bar  16 m  too low at 16 m
       15 s  9.07 bar  2790 m  0.27 bar  27 m  within limits
       30 s  9.07 bar  2790 m  0.37 bar  38 m  within limits

    """
  expect recommendation(study) == """
    Recommended closing time: 15 s, for the valve's whole travel at one speed.
    Caution: a closing this sudden can make brief peaks that the cells miss.

    """
}

// A 21 km main that starts steeply, and is near its full flow. Its chosen step is 0.04 s.
fn gravity_main() -> Pipeline {
  long = pipe(21_000.0, diameter_mm: 300.0, min_bar: -0.8, max_bar: 25)
  Pipeline {
    tank: Tank { water_level_m: 101.0, outlet_height_m: 100.0 },
    sections: [Section { ..long, length_m: 200.0 }, long],
    flow_l_s: 82.0,
    closing_times_s: [1.5, 10.0],
  }
}

test "a gate valve's 1.5 s gets a caution, and a quarter of the step finds that it vaporizes" {
  set_time_limit(120s)
  line = Pipeline { ..gravity_main(), air_pressure_bar: 0.9, valve: gate() }
  study = Study(Route(line))
  expect runs(study).contains("1.5 s  20.88 bar  21200 m  -0.48 bar  40 m  within limits\n")
  expect recommendation(study) == """
    Recommended closing time: 1.5 s, for the valve's whole travel at one speed.
    Caution: a closing this sudden can make brief peaks that the cells miss.

    """

  finer = Study(Route(Pipeline { ..line, time_step_s: printed_step(line) / 4.0 }))
  expect runs(finer).contains("1.5 s  20.88 bar  21200 m  -0.97 bar  30 m  VAPORIZES at 30 m\n")
  expect finer.recommended == 1
}

test "a closing of just over 50 steps gets no caution" {
  var line = Pipeline { ..gravity_main(), flow_l_s: 10.3, closing_times_s: [2.02, 10.0] }
  line.tank = Tank { water_level_m: 53.0, outlet_height_m: 50.0 }
  for edit section in line.sections { section.diameter_mm = 150.0 }
  line.sections[0].min_pressure_bar = 0
  study = Study(Route(line))
  expect runs(study).contains("2.02 s  10.64 bar  21200 m  0.29 bar  0 m  within limits\n")
  expect recommendation(study)
    == "Recommended closing time: 2.02 s, with the valve's opening shrinking at an even rate.\n"
}

// ## The caution that a time only just passes

test "a time that only just passes is recommended, with a caution" {
  var line = Pipeline { ..village(), closing_times_s: [10.0, 15.0, 20.0] }
  line.sections[2].max_pressure_bar = 10.4  // Closing in 15 s reaches 10.27.
  expect recommendation(Study(Route(line))) == """
    Recommended closing time: 15 s, with the valve's opening shrinking at an even rate.
    Caution: this time only just passes, and a later or briefer peak could break a limit.

    """
}

test "a vessel that nearly empties gets a caution, and one that starts at 5% and fills doesn't" {
  (air_l, closing_time, is_cautioned) =
    each((600.0, 5.0, true), (550.0, 5.0, false), (665.0, 300.0, false), (665.1, 300.0, true))
  var line = Pipeline { ..village(), closing_times_s: [closing_time] }
  line.sections[2].max_pressure_bar = 16
  line.sections[2].air_vessel = AirVessel { volume_l: 700.0, air_l }
  advice = recommendation(Study(Route(line)))
  expect advice.starts_with("Recommended") and advice.contains(margin_caution) == is_cautioned
}

test "a dip that nearly vaporizes gets a caution, and so does a pipe with no friction" {
  var line = Pipeline {
    ..textbook(),
    tank: low_tank,
    flow_l_s: 17.5,
    closing_times_s: [1.0, 8.0],
    time_step_s: 0.0016,
  }

  line.sections[0] = Section { ..line.sections[0], min_pressure_bar: -2, max_pressure_bar: 16 }
  expect recommendation(Study(Route(line))) == """
    Recommended closing time: 1 s, with the valve's opening shrinking at an even rate.
    Caution: this time only just passes, and a later or briefer peak could break a limit.
    Caution: with no friction the waves never die down, so a higher peak may come later.

    """
}

// ## The caution for a pipe with no friction

test "friction in any one section spares that caution, and so does recommending nothing" {
  var line = Pipeline { ..village(), closing_times_s: [2.0] }
  for edit section in line.sections { section.friction_factor = 0.0 }
  expect recommendation(Study(Route(line)))
    == "No tried closing time keeps the pipe within its limits.\n"

  line.closing_times_s = [60.0]
  line.sections[each(0..3)].friction_factor = 0.02
  advice = recommendation(Study(Route(line)))
  expect advice.starts_with("Recommended") and not advice.contains("Caution")
}
