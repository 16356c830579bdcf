// These tests run the real main on a simulated machine. So do picture_file.tests, plot_top.tests
// and refusals.tests, with the helpers here.
import json
import server/scenarios { CommandResult, read_file, run_command, write_file }
import ./pipeline { AirVessel, Pipeline, Tank }
import ./samples {
  fine_textbook, hot_village, low_tank, pipe, textbook, textbook_json, village, village_with_limits,
  village_with_valve_json, with_curve,
}

// The machine starts with the textbook's pipe in pipe.json.
pub fn with_tool(scene: fn()) {
  scenarios.run(main, autostart: false, files: [("pipe.json", textbook_json)], scene)
}

// Gives the command a description on standard input.
pub fn run_on(line: Pipeline, options: Str = "") -> CommandResult {
  run_command("- {options}", input: json.encode(line))
}

pub fn refused(message: Str) -> CommandResult {
  CommandResult { exit_code: 2, stderr: "hammer: {message}\n" }
}

// ## Input and exit codes

test "a description comes from a file or from standard input" with scenarios {
  with_tool(() => {
    write_file("fine.json", json.encode(fine_textbook()))
    result = run_command("fine.json")
    expect result.stdout.contains("Recommended closing time: 4 s,")
    expect run_on(fine_textbook()) == result
  })
}

test "the exit code says whether a time is recommended" with scenarios {
  with_tool(() => {
    expect run_on(fine_textbook()).exit_code == 0
    result = run_on(Pipeline { ..fine_textbook(), closing_times_s: [0.0, 1.0] })
    expect result.exit_code == 1
    expect result.stdout.contains("No tried closing time keeps the pipe within its limits.")
  })
}

// ## The parts of a report

test "the report has the cells, the runs, each run's own plot and the advice" with scenarios {
  line = Pipeline { ..textbook(), tank: low_tank, time_step_s: 0.3 }
  study = Study(Route(line))
  route = study.route
  tables: List<Text> = [report.cells(route.line, route.grid), report.runs(study)]
  plots = study.runs.map(run => text_plot.plot(route, run))
  expected = (tables + plots + [report.recommendation(study)]).join("\n")
  expect expected.contains(" +11.1%\n") and expected.contains(" VAPORIZES at ")
  with_tool(() => {
    expect run_on(line, "--plot-all") == CommandResult { exit_code: 4, stdout: expected }
  })
}

test "the shortest run that passes is plotted, or else the longest, or all of them" with scenarios {
  with_tool(() => {
    one = run_on(textbook()).stdout
    expect one.count("Pressure in bar") == 1 and one.contains("closing in 4 s: within limits")
    failing = run_on(Pipeline { ..textbook(), closing_times_s: [1.0, 0.0] }).stdout
    expect failing.contains("closing in 1 s: too high")
    expect run_on(textbook(), "--plot-all").stdout.count("Pressure in bar") == 3
  })
}

// ## Worked examples

// Checks the whole report of a job that gets a recommendation.
fn expect_report(line: Pipeline, expected: Str, options: Str = "") {
  with_tool(() => {
    expect run_on(line, options) == CommandResult { stdout: expected }
  })
}

test "an unsorted list with a repeat is tried in order, and a longer time fails" with scenarios {
  var line = Pipeline { ..textbook(), flow_l_s: 31.4, time_step_s: none }
  line.closing_times_s = [20.0, 5.0, 4.0, 6.0, 4.0]
  line.sections[0].friction_factor = 0.004
  line.sections[0].min_pressure_bar = 13
  expected = """
    Section  Length  Cells  Wave speed        Used  Adjustment
          1  1000 m    500    1000 m/s  1000.0 m/s        none
    The time step is 0.002 s.

    Closing    Highest      at     Lowest      at  Result
        4 s  18.95 bar  1000 m  13.27 bar  1000 m  within limits
        5 s  17.99 bar  1000 m  12.88 bar  1000 m  too low at 1000 m
        6 s  17.37 bar  1000 m  12.35 bar  1000 m  too low at 1000 m
       20 s  15.39 bar  1000 m  14.21 bar  1000 m  within limits

    Pressure in bar, closing in 4 s: within limits
        20 |====================================================================
        18 |                                  ^^^^^^^^^^^^^^^^^^^^^^^^^^^^^^^^^^
        16 |    ^^^^^^^^^^^^^^^^^^^^^^^^^^^^^^^
        14 |^^^^^vvvvvvvvvvvvvvvvvvvvvvvvvvvvvvvvvvvvvvvvvvvvvvvvvvvvvvvvvvvvvvv
        12 |--------------------------------------------------------------------
        10 |
         8 |
         6 |
         4 |
         2 |
         0 |~~~~~~~~~~~~~~~~~~~~~~~~~~~~~~~~~~~~~~~~~~~~~~~~~~~~~~~~~~~~~~~~~~~~
        -2 |
           +--------------------------------------------------------------------
            tank                                                   valve, 1000 m
    ^ highest  v lowest  = upper limit  - lower limit  ~ vapor pressure  ! breach

    Recommended closing time: 4 s, with the valve's opening shrinking at an even rate.
    Caution: slower isn't always safer here. These fail: 5 s, 6 s.
    Caution: this time only just passes, and a later or briefer peak could break a limit.

    """
  expect_report(line, expected)
}

test "hot water in thin air vaporizes at a dip that's within the pipe's limits" with scenarios {
  line = Pipeline { ..hot_village(), closing_times_s: [8.0, 9.0, 15.0], air_pressure_bar: 0.9 }
  expected = """
    Section  Length  Cells  Wave speed        Used  Adjustment
          1   900 m    166    1150 m/s  1151.1 m/s    +0.0927%
          2   650 m    120    1150 m/s  1150.0 m/s        none
          3  1240 m    218    1210 m/s  1207.6 m/s     -0.197%
    The time step is 0.00471 s.

    Closing    Highest      at     Lowest      at  Result
        8 s  13.57 bar  2790 m  -0.97 bar  1550 m  VAPORIZES at 1550 m
        9 s  12.54 bar  2790 m  -0.30 bar  1550 m  within limits
       15 s  10.27 bar  2790 m   0.58 bar     0 m  within limits
    Where water vaporizes, the real pressures differ, and the peaks may be far higher.

    Pressure in bar, closing in 9 s: within limits
        40 |====================================================================
        35 |
        30 |
        25 |
        20 |
        15 |                                                                   ^
        10 |                                                ^^^^^^^^^^^^^^^^^^^^
         5 |       ^^^^^^^^^^^^^^^^^^^^^^^^^^^^^^^^^^^^^^^^^^           vvvvvvvv
         0 |^^^^^^^vvvvvvvvvvvvvvvvvvvvvvvvvvvvvvvvvvvvvvvvvvvvvvvvvvvvvv-------
        -5 |
           +--------------------------------------------------------------------
            tank                                                   valve, 2790 m
    ^ highest  v lowest  = upper limit  - lower limit  ~ vapor pressure  ! breach

    Recommended closing time: 9 s, with the valve's opening shrinking at an even rate.
    Caution: this time only just passes, and a later or briefer peak could break a limit.

    """
  expect_report(line, expected)
}

test "a vessel may be partway along, with its own gas exponent" with scenarios {
  set_time_limit(120s)
  var line = Pipeline { ..village(), closing_times_s: [5.0, 10.0, 15.0, 20.0] }
  line.sections[1].air_vessel = AirVessel { volume_l: 900.0, air_l: 300.0, gas_exponent: 1.4 }
  expected = """
    Section  Length  Cells  Wave speed        Used  Adjustment
          1   900 m    166    1150 m/s  1151.1 m/s    +0.0927%
          2   650 m    120    1150 m/s  1150.0 m/s        none
          3  1240 m    218    1210 m/s  1207.6 m/s     -0.197%
    The time step is 0.00471 s.

    Closing    Highest      at    Lowest      at  Result
        5 s  16.41 bar  2790 m  0.44 bar  1874 m  too high at 2790 m
       10 s  12.48 bar  2790 m  0.58 bar     0 m  too high at 2790 m
       15 s  11.41 bar  2790 m  0.58 bar     0 m  too high at 2790 m
       20 s  10.04 bar  2790 m  0.58 bar     0 m  within limits

    Pressure in bar, closing in 20 s: within limits
        11 |                                     ===============================
        10 |======================================                          ^^^^
         9 |                                                            ^^^^^
         8 |                                                       ^^^^^
         7 |                                                  ^^^^^^
         6 |                                             ^^^^^^             vvvv
         5 |                   ^^^^^^^^^^^          ^^^^^^            vvvvvvv
         4 |              ^^^^^^vvvvv    ^^^^^^^^^^^^          vvvvvvvv
         3 |         ^^^^^^vvvvvv   vvvvvvvv            vvvvvvvv
         2 |    ^^^^^^vvvv                 vvvvvvvvvvvvvv
         1 |^^^^^vv
         0 |--------------------------------------------------------------------
        -1 |~~~~~~~~~~~~~~~~~~~~~~~~~~~~~~~~~~~~~~~~~~~~~~~~~~~~~~~~~~~~~~~~~~~~
           +--------------------------------------------------------------------
            tank                                                   valve, 2790 m
    ^ highest  v lowest  = upper limit  - lower limit  ~ vapor pressure  ! breach

    Recommended closing time: 20 s, with the valve's opening shrinking at an even rate.

    """
  expect_report(line, expected)
}

test "shutting at once below a tower vaporizes the water at its outlet" with scenarios {
  line = Pipeline {
    tank: Tank { water_level_m: 32.0, outlet_height_m: 30.0 },
    sections: [pipe(30.0), pipe(15_000.0)],
    flow_l_s: 7.0,
    closing_times_s: [0.0, 5.0],
  }

  expected = """
    Section   Length  Cells  Wave speed        Used  Adjustment
          1     30 m      1    1000 m/s  1000.0 m/s        none
          2  15000 m    500    1000 m/s  1000.0 m/s        none
    The time step is 0.03 s.

    Closing   Highest       at     Lowest   at  Result
        0 s  5.37 bar  15030 m  -1.58 bar  0 m  VAPORIZES at 0 m
        5 s  5.34 bar  15030 m   0.19 bar  0 m  within limits
    Where water vaporizes, the real pressures differ, and the peaks may be far higher.

    Pressure in bar, closing in 0 s: VAPORIZES at 0 m
        16 |====================================================================
        15 |
        14 |
        13 |
        12 |
        11 |
        10 |
         9 |
         8 |
         7 |
         6 |
         5 |^^^^^^^^^^^^^^^^^^^^^^^^^^^^^^^^^^^^^^^^^^^^^^^^^^^^^^^^^^^^^^^^^^^^
         4 |
         3 |
         2 |^
         1 |vvvvvvvvvvvvvvvvvvvvvvvvvvvvvvvvvvvvvvvvvvvvvvvvvvvvvvvvvvvvvvvvvvvv
         0 |--------------------------------------------------------------------
        -1 |~~~~~~~~~~~~~~~~~~~~~~~~~~~~~~~~~~~~~~~~~~~~~~~~~~~~~~~~~~~~~~~~~~~~
        -2 |!
           +--------------------------------------------------------------------
            tank                                                  valve, 15030 m
    ^ highest  v lowest  = upper limit  - lower limit  ~ vapor pressure  ! breach

    Pressure in bar, closing in 5 s: within limits
        16 |====================================================================
        15 |
        14 |
        13 |
        12 |
        11 |
        10 |
         9 |
         8 |
         7 |
         6 |
         5 |      ^^^^^^^^^^^^^^^^^^^^^^^^^^^^^^^^^^^^^^^^^^^^^^^^^^^^^^^^^^^^^^
         4 | ^^^^^^
         3 |^^vv
         2 |   vvvvvvvv
         1 |          vvvvvvvvvvvvvvvvvvvvvvvvvvvvvvvvvvvvvvvvvvvvvvvvvvvvvvvvvv
         0 |^-------------------------------------------------------------------
        -1 |~~~~~~~~~~~~~~~~~~~~~~~~~~~~~~~~~~~~~~~~~~~~~~~~~~~~~~~~~~~~~~~~~~~~
           +--------------------------------------------------------------------
            tank                                                  valve, 15030 m
    ^ highest  v lowest  = upper limit  - lower limit  ~ vapor pressure  ! breach

    Recommended closing time: 5 s, with the valve's opening shrinking at an even rate.

    """
  expect_report(line, expected, "--plot-all")
}

test "the village's gate valve needs only 35 s at two speeds" with scenarios {
  results = """
    Closing    Highest      at     Lowest      at  Result
       20 s  14.43 bar  2790 m  -1.43 bar  1550 m  VAPORIZES at 1550 m, too high at 2790 m
       30 s  11.38 bar  2790 m   0.38 bar  1550 m  too high at 2790 m
       35 s  10.61 bar  2790 m   0.58 bar     0 m  within limits
       60 s   9.08 bar  2790 m   0.58 bar     0 m  within limits
    Where water vaporizes, the real pressures differ, and the peaks may be far higher.

    """
  with_tool(() => {
    result = run_command("-", input: village_with_valve_json)
    expect result.exit_code == 0 and result.stdout.contains(results)
    expect result.stdout.ends_with(
      "Recommended closing time: 35 s, including 5 s to reach 10% open.\n"
    )
  })
}

// ## A rough look

test "the village with a step of 5 s gets a rough look, and no recommendation" with scenarios {
  expected = """
    Section  Length  Cells  Wave speed       Used  Adjustment
          1   900 m      1    1150 m/s  180.0 m/s      -84.3%
          2   650 m      1    1150 m/s  130.0 m/s      -88.7%
          3  1240 m      1    1210 m/s  248.0 m/s      -79.5%
    The time step is 5 s.

    Closing   Highest      at    Lowest   at  Result
        2 s  9.51 bar  2790 m  0.58 bar  0 m  within limits
       10 s  9.51 bar  2790 m  0.58 bar  0 m  within limits
       15 s  9.38 bar  2790 m  0.58 bar  0 m  within limits
       20 s  9.20 bar  2790 m  0.58 bar  0 m  within limits
       30 s  9.16 bar  2790 m  0.58 bar  0 m  within limits
       60 s  8.25 bar  2790 m  0.58 bar  0 m  within limits

    Pressure in bar, closing in 2 s: within limits
        11 |                                     ===============================
        10 |======================================                             ^
         9 |                                                          ^^^^^^^^^
         8 |                                                 ^^^^^^^^^
         7 |                                        ^^^^^^^^^
         6 |                      ^              ^^^
         5 |              ^^^^^^^^ ^^^^^^^^^^                              vvvvv
         4 |      ^^^^^^^^                   ^^^^^                vvvvvvvvv
         3 |^^^^^^          vvvvvvvvvvvvvv               vvvvvvvvv
         2 |        vvvvvvvv              vvvvvvvvvvvvvvv
         1 |vvvvvvvv
         0 |--------------------------------------------------------------------
        -1 |~~~~~~~~~~~~~~~~~~~~~~~~~~~~~~~~~~~~~~~~~~~~~~~~~~~~~~~~~~~~~~~~~~~~
           +--------------------------------------------------------------------
            tank                                                   valve, 2790 m
    ^ highest  v lowest  = upper limit  - lower limit  ~ vapor pressure  ! breach

    Rough look only: time_step_s is coarse, and may miss peaks. Leave it out for a recommendation.

    """
  with_tool(() => {
    expect run_on(Pipeline { ..village(), time_step_s: 5.0 }, "--svg out.svg")
      == CommandResult { exit_code: 4, stdout: expected }
    expect read_file("out.svg") is some(picture) and not picture.contains("recommended")
  })
}

// Checks that nothing is recommended, in words, picture or exit code, and returns the report.
fn expect_rough_look(line: Pipeline) -> Text {
  result = run_on(line, "--svg out.svg")
  expect result.exit_code == 4
  expect result.stdout.ends_with(
    "! breach\n\nRough look only: time_step_s is coarse, and may miss peaks. "
      + "Leave it out for a recommendation.\n"
  )
  expect not ["Recommended", "No tried", "Caution"].any(word => result.stdout.contains(word))
  expect read_file("out.svg") is some(picture) and not picture.contains("recommended")
  result.stdout
}

test "no coarse step recommends a time, in words, picture or exit code" (step: u8) with scenarios {
  // The village's chosen step is 0.00471 s. No run meets a limit of 7 bar.
  var line = village_with_limits([10, 10, each(7, 11, 90)])
  line.time_step_s = 0.02 * (1.0 + F64(step))
  with_tool(() => { _ = expect_rough_look(line) })
}

test "even a rough look says where the valve throttles, under the time step" with scenarios {
  expected = """
    The time step is 0.05 s.
    The valve cuts the flow by a tenth at 88.0% open, and by half at 46.0%.

    Closing    Highest      at    Lowest      at  Result
       10 s  11.84 bar  2790 m  0.07 bar  1550 m  too high at 2790 m
       15 s  10.27 bar  2790 m  0.58 bar     0 m  within limits

    """
  line = Pipeline {
    ..village(),
    closing_times_s: [10.0, 15.0],
    time_step_s: 0.05,
    valve: with_curve([(100.0, 61.0)]),
  }

  with_tool(() => {
    result = run_on(line)
    expect result.exit_code == 4 and result.stdout.contains(expected)
  })
}

// A level main in sections of these lengths. At 12.5 km in all, closing in 5 s vaporizes its water.
fn level_main(lengths: [F64]) -> Pipeline {
  Pipeline {
    tank: Tank { water_level_m: 100.0, outlet_height_m: 60.0 },
    sections: lengths.map(
      length => pipe(length, end_height_m: 60.0, diameter_mm: 300.0, min_bar: -0.8)
    ),
    flow_l_s: 44.0,
    closing_times_s: [5.0, 10.0, 40.0],
  }
}

test "a short step that slows every wave by a sixth gets only a rough look" with scenarios {
  // The chosen step is 0.025 s, and finds the vapor.
  set_time_limit(120s)
  line = Pipeline { ..level_main(List.filled(250, 50.0)), time_step_s: 0.02 }
  with_tool(() => {
    printed = expect_rough_look(line)
    expect printed.count(" -16.7%\n") == 250
    expect printed.contains("5 s  8.97 bar  12500 m  -0.15 bar  12500 m  within limits\n")
  })
}

test "a short step that changes a wave speed by 1.13% gets its advice" with scenarios {
  with_tool(() => {
    result = run_on(Pipeline { ..level_main([12_450.0, 50.0]), time_step_s: 0.01648 })
    expect result.exit_code == 0 and result.stdout.contains(" +1.13%\n")
    expect result.stdout.contains("5 s  9.98 bar  12500 m  -1.11 bar  12500 m  VAPORIZES at ")
    expect result.stdout.ends_with("40 s, with the valve's opening shrinking at an even rate.\n")
  })
}
