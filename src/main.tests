// These tests run the real main on a simulated machine. So do picture_file.tests, plot_top.tests
// and refusals.tests, with the helpers here.
import json
import server/scenarios { CommandResult, read_file, run_command, write_file }
import ./pipeline { Pipeline, Tank }
import ./samples {
  fine_textbook, low_tank, pipe, textbook, textbook_json, village, village_with_limits,
  village_with_valve_json, with_curve,
}

// The machine starts with the textbook's pipe in pipe.json.
pub fn with_tool(scene: fn()) {
  scenarios.run(main, autostart: false, files: [("pipe.json", textbook_json)], scene)
}

// Gives the command a description on standard input.
pub fn run_on(line: Pipeline, options: Str = "") -> CommandResult {
  run_command("- {options}", input: json.encode(line))
}

pub fn refused(message: Str) -> CommandResult {
  CommandResult { exit_code: 2, stderr: "hammer: {message}\n" }
}

// ## Input and exit codes

test "a description comes from a file or from standard input" with scenarios {
  with_tool(() => {
    write_file("fine.json", json.encode(fine_textbook()))
    result = run_command("fine.json")
    expect result.stdout.contains("Recommended closing time: 4 s,")
    expect run_on(fine_textbook()) == result
  })
}

test "the exit code says whether a time is recommended" with scenarios {
  with_tool(() => {
    expect run_on(fine_textbook()).exit_code == 0
    result = run_on(Pipeline { ..fine_textbook(), closing_times_s: [0.0, 1.0] })
    expect result.exit_code == 1
    expect result.stdout.contains("No tried closing time keeps the pipe within its limits.")
  })
}

// ## The parts of a report

test "the report has the cells, the runs, each run's own plot and the advice" with scenarios {
  line = Pipeline { ..textbook(), tank: low_tank, time_step_s: 0.3 }
  study = Study(Route(line))
  route = study.route
  tables: List<Text> = [report.cells(route.line, route.grid), report.runs(study)]
  plots = study.runs.map(run => text_plot.plot(route, run))
  expected = (tables + plots + [report.recommendation(study)]).join("\n")
  expect expected.contains(" +11.1%\n") and expected.contains(" VAPORIZES at ")
  with_tool(() => {
    expect run_on(line, "--plot-all") == CommandResult { exit_code: 4, stdout: expected }
  })
}

test "the shortest run that passes is plotted, or else the longest, or all of them" with scenarios {
  with_tool(() => {
    one = run_on(textbook()).stdout
    expect one.count("Pressure in bar") == 1 and one.contains("closing in 4 s: within limits")
    failing = run_on(Pipeline { ..textbook(), closing_times_s: [1.0, 0.0] }).stdout
    expect failing.contains("closing in 1 s: too high")
    expect run_on(textbook(), "--plot-all").stdout.count("Pressure in bar") == 3
  })
}

// ## Worked examples

test "the village's gate valve needs only 35 s at two speeds" with scenarios {
  results = """
    Closing    Highest      at     Lowest      at  Result
       20 s  14.43 bar  2790 m  -1.43 bar  1550 m  VAPORIZES at 1550 m, too high at 2790 m
       30 s  11.38 bar  2790 m   0.38 bar  1550 m  too high at 2790 m
       35 s  10.61 bar  2790 m   0.58 bar     0 m  within limits
       60 s   9.08 bar  2790 m   0.58 bar     0 m  within limits
    Where water vaporizes, the real pressures differ, and the peaks may be far higher.

    """
  with_tool(() => {
    result = run_command("-", input: village_with_valve_json)
    expect result.exit_code == 0 and result.stdout.contains(results)
    expect result.stdout.ends_with(
      "Recommended closing time: 35 s, including 5 s to reach 10% open.\n"
    )
  })
}

// ## A rough look

test "the village with a step of 5 s gets a rough look, and no recommendation" with scenarios {
  expected = """
    Section  Length  Cells  Wave speed       Used  Adjustment
          1   900 m      1    1150 m/s  180.0 m/s      -84.3%
          2   650 m      1    1150 m/s  130.0 m/s      -88.7%
          3  1240 m      1    1210 m/s  248.0 m/s      -79.5%
    The time step is 5 s.

    Closing   Highest      at    Lowest   at  Result
        2 s  9.51 bar  2790 m  0.58 bar  0 m  within limits
       10 s  9.51 bar  2790 m  0.58 bar  0 m  within limits
       15 s  9.38 bar  2790 m  0.58 bar  0 m  within limits
       20 s  9.20 bar  2790 m  0.58 bar  0 m  within limits
       30 s  9.16 bar  2790 m  0.58 bar  0 m  within limits
       60 s  8.25 bar  2790 m  0.58 bar  0 m  within limits

    Pressure in bar, closing in 2 s: within limits
        11 |                                     ===============================
        10 |======================================                             ^
         9 |                                                          ^^^^^^^^^
         8 |                                                 ^^^^^^^^^
         7 |                                        ^^^^^^^^^
         6 |                      ^              ^^^
         5 |              ^^^^^^^^ ^^^^^^^^^^                              vvvvv
         4 |      ^^^^^^^^                   ^^^^^                vvvvvvvvv
         3 |^^^^^^          vvvvvvvvvvvvvv               vvvvvvvvv
         2 |        vvvvvvvv              vvvvvvvvvvvvvvv
         1 |vvvvvvvv
         0 |--------------------------------------------------------------------
        -1 |~~~~~~~~~~~~~~~~~~~~~~~~~~~~~~~~~~~~~~~~~~~~~~~~~~~~~~~~~~~~~~~~~~~~
           +--------------------------------------------------------------------
            tank                                                   valve, 2790 m
    ^ highest  v lowest  = upper limit  - lower limit  ~ vapor pressure  ! breach

    Rough look only: time_step_s is coarse, and may miss peaks. Leave it out for a recommendation.

    """
  with_tool(() => {
    expect run_on(Pipeline { ..village(), time_step_s: 5.0 }, "--svg out.svg")
      == CommandResult { exit_code: 4, stdout: expected }
    expect read_file("out.svg") is some(picture) and not picture.contains("recommended")
  })
}

// Checks that nothing is recommended, in words, picture or exit code, and returns the report.
fn expect_rough_look(line: Pipeline) -> Text {
  result = run_on(line, "--svg out.svg")
  expect result.exit_code == 4
  expect result.stdout.ends_with(
    "! breach\n\nRough look only: time_step_s is coarse, and may miss peaks. "
      + "Leave it out for a recommendation.\n"
  )
  expect not ["Recommended", "No tried", "Caution"].any(word => result.stdout.contains(word))
  expect read_file("out.svg") is some(picture) and not picture.contains("recommended")
  result.stdout
}

test "no coarse step recommends a time, in words, picture or exit code" (step: u8) with scenarios {
  // The village's chosen step is 0.00471 s. No run meets a limit of 7 bar.
  var line = village_with_limits([10, 10, each(7, 11, 90)])
  line.time_step_s = 0.02 * (1.0 + F64(step))
  with_tool(() => { _ = expect_rough_look(line) })
}

test "even a rough look says where the valve throttles, under the time step" with scenarios {
  expected = """
    The time step is 0.05 s.
    The valve cuts the flow by a tenth at 88.0% open, and by half at 46.0%.

    Closing    Highest      at    Lowest      at  Result
       10 s  11.84 bar  2790 m  0.07 bar  1550 m  too high at 2790 m
       15 s  10.27 bar  2790 m  0.58 bar     0 m  within limits

    """
  line = Pipeline {
    ..village(),
    closing_times_s: [10.0, 15.0],
    time_step_s: 0.05,
    valve: with_curve([(100.0, 61.0)]),
  }

  with_tool(() => {
    result = run_on(line)
    expect result.exit_code == 4 and result.stdout.contains(expected)
  })
}

// A level main in sections of these lengths. At 12.5 km in all, closing in 5 s vaporizes its water.
fn level_main(lengths: [F64]) -> Pipeline {
  Pipeline {
    tank: Tank { water_level_m: 100.0, outlet_height_m: 60.0 },
    sections: lengths.map(
      length => pipe(length, end_height_m: 60.0, diameter_mm: 300.0, min_bar: -0.8)
    ),
    flow_l_s: 44.0,
    closing_times_s: [5.0, 10.0, 40.0],
  }
}

test "a short step that slows every wave by a sixth gets only a rough look" with scenarios {
  // The chosen step is 0.025 s, and finds the vapor.
  set_time_limit(120s)
  line = Pipeline { ..level_main(List.filled(250, 50.0)), time_step_s: 0.02 }
  with_tool(() => {
    printed = expect_rough_look(line)
    expect printed.count(" -16.7%\n") == 250
    expect printed.contains("5 s  8.97 bar  12500 m  -0.15 bar  12500 m  within limits\n")
  })
}

test "a short step that changes a wave speed by 1.13% gets its advice" with scenarios {
  with_tool(() => {
    result = run_on(Pipeline { ..level_main([12_450.0, 50.0]), time_step_s: 0.01648 })
    expect result.exit_code == 0 and result.stdout.contains(" +1.13%\n")
    expect result.stdout.contains("5 s  9.98 bar  12500 m  -1.11 bar  12500 m  VAPORIZES at ")
    expect result.stdout.ends_with("40 s, with the valve's opening shrinking at an even rate.\n")
  })
}
