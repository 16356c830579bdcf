// These tests run the real main on a simulated machine.
import json
import tasks
import server/scenarios { CommandResult, read_file, read_file_bytes, run_command, write_file }
import ./pipeline { Pipeline }
import ./samples { textbook_json, village_json }

// The textbook's own step is coarse, and so only gives a rough look.
const fine_json: Text = textbook_json.replace("0.05", "0.002")

// The machine starts with the textbook's pipe in pipe.json.
pub fn with_tool(scene: fn()) {
  scenarios.run(main, autostart: false, files: [("pipe.json", textbook_json)], scene)
}

// Gives the command a description on standard input.
pub fn run_on(line: Pipeline, options: Str = "") -> CommandResult {
  run_command("- {options}", input: json.encode(line))
}

pub fn refused(message: Str) -> CommandResult {
  CommandResult { exit_code: 2, stderr: "hammer: {message}\n" }
}

fn village_with_step(time_step: F64) -> Text {
  village_json.replace(`"flow_l_s"`, "\"time_step_s\": {time_step}, \"flow_l_s\"")
}

test "a description comes from a file or from standard input" with scenarios {
  with_tool(() => {
    write_file("fine.json", fine_json)
    result = run_command("fine.json")
    expect result.stdout.contains("Recommended closing time: 4 s,")
    expect run_command("-", input: fine_json) == result
  })
}

test "the exit code says whether a time is recommended" with scenarios {
  with_tool(() => {
    expect run_command("-", input: fine_json).exit_code == 0
    result = run_command("-", input: fine_json.replace("[8, 0, 4]", "[0, 1]"))
    expect result.exit_code == 1
    expect result.stdout.contains("No tried closing time keeps the pipe within its limits.")
  })
}

test "the shortest run that passes is plotted, or else the longest, or all of them" with scenarios {
  with_tool(() => {
    one = run_command("pipe.json").stdout
    expect one.count("Pressure in bar") == 1 and one.contains("closing in 4 s: within limits")
    failing = run_command("-", input: textbook_json.replace("[8, 0, 4]", "[1, 0]")).stdout
    expect failing.contains("closing in 1 s: too high")
    expect run_command("pipe.json --plot-all").stdout.count("Pressure in bar") == 3
  })
}

test "the report has the cells, the runs, each run's own plot and the advice" with scenarios {
  description = textbook_json.replace("0.05", "0.3").replace("150", "50")
  study = Study(Route(pipeline.parse(description)))
  route = study.route
  tables: List<Text> = [report.cells(route.line, route.grid), report.runs(study)]
  plots = study.runs.map(run => text_plot.plot(route, run))
  expected = (tables + plots + [report.recommendation(study)]).join("\n")
  expect expected.contains(" +11.1%\n") and expected.contains(" VAPORIZES at ")
  with_tool(() => {
    expect run_command("- --plot-all", input: description)
      == CommandResult { exit_code: 4, stdout: expected }
  })
}

test "the village with a step of 5 s gets a rough look, and no recommendation" with scenarios {
  expected = """
    Section  Length  Cells  Wave speed       Used  Adjustment
          1   900 m      1    1150 m/s  180.0 m/s      -84.3%
          2   650 m      1    1150 m/s  130.0 m/s      -88.7%
          3  1240 m      1    1210 m/s  248.0 m/s      -79.5%
    The time step is 5 s.

    Closing   Highest      at    Lowest   at  Result
        2 s  9.51 bar  2790 m  0.58 bar  0 m  within limits
       10 s  9.51 bar  2790 m  0.58 bar  0 m  within limits
       15 s  9.38 bar  2790 m  0.58 bar  0 m  within limits
       20 s  9.20 bar  2790 m  0.58 bar  0 m  within limits
       30 s  9.16 bar  2790 m  0.58 bar  0 m  within limits
       60 s  8.25 bar  2790 m  0.58 bar  0 m  within limits

    Pressure in bar, closing in 2 s: within limits
        11 |                                     ===============================
        10 |======================================                             ^
         9 |                                                          ^^^^^^^^^
         8 |                                                 ^^^^^^^^^
         7 |                                        ^^^^^^^^^
         6 |                      ^              ^^^
         5 |              ^^^^^^^^ ^^^^^^^^^^                              vvvvv
         4 |      ^^^^^^^^                   ^^^^^                vvvvvvvvv
         3 |^^^^^^          vvvvvvvvvvvvvv               vvvvvvvvv
         2 |        vvvvvvvv              vvvvvvvvvvvvvvv
         1 |vvvvvvvv
         0 |--------------------------------------------------------------------
        -1 |~~~~~~~~~~~~~~~~~~~~~~~~~~~~~~~~~~~~~~~~~~~~~~~~~~~~~~~~~~~~~~~~~~~~
           +--------------------------------------------------------------------
            tank                                                   valve, 2790 m
    ^ highest  v lowest  = upper limit  - lower limit  ~ vapor pressure  ! breach

    Rough look only: time_step_s is coarse, and may miss peaks. Leave it out for a recommendation.

    """
  with_tool(() => {
    expect run_command("- --svg out.svg", input: village_with_step(5.0))
      == CommandResult { exit_code: 4, stdout: expected }
    expect read_file("out.svg") is some(picture) and not picture.contains("recommended")
  })
}

test "no coarse step recommends a time, in words, picture or exit code" (step: u8) with scenarios {
  // The village's chosen step is 0.00471 s. No run meets a limit of 7 bar.
  description = village_with_step(0.02 * (1.0 + F64(step)))
    .replace(`"max_pressure_bar": 11`, "\"max_pressure_bar\": {each(7, 11, 90)}")
  with_tool(() => {
    result = run_command("- --svg out.svg", input: description)
    expect result.exit_code == 4
    expect result.stdout.ends_with(
      "! breach\n\nRough look only: time_step_s is coarse, and may miss peaks. "
        + "Leave it out for a recommendation.\n"
    )
    expect not ["Recommended", "No tried", "Caution"].any(word => result.stdout.contains(word))
    expect read_file("out.svg") is some(picture) and not picture.contains("recommended")
  })
}

fn village_with_valve(times: Str, valve: Str) -> Text {
  village_json.replace("[2, 10, 15, 20, 30, 60]", "{times}, \"valve\": \{ {valve} }")
}

const gate_curve = """
  "curve": [
    \{ "open_percent": 10, "kv_m3_h": 130 }, \{ "open_percent": 25, "kv_m3_h": 390 },
    \{ "open_percent": 50, "kv_m3_h": 1100 }, \{ "open_percent": 75, "kv_m3_h": 3100 },
    \{ "open_percent": 100, "kv_m3_h": 5000 }
  ]
  """

test "even a rough look says where the valve throttles, under the time step" with scenarios {
  expected = """
    The time step is 0.05 s.
    The valve cuts the flow by a tenth at 88.0% open, and by half at 46.0%.

    Closing    Highest      at    Lowest      at  Result
       10 s  11.84 bar  2790 m  0.07 bar  1550 m  too high at 2790 m
       15 s  10.27 bar  2790 m  0.58 bar     0 m  within limits

    """
  description = village_with_valve(
    `[10, 15], "time_step_s": 0.05`,
    `"curve": [{ "open_percent": 100, "kv_m3_h": 61 }]`,
  )
  with_tool(() => {
    result = run_command("-", input: description)
    expect result.exit_code == 4 and result.stdout.contains(expected)
  })
}

const two_speeds: Text = gate_curve + `, "first_stage": { "time_s": 5, "to_open_percent": 10 }`

test "the village's gate valve needs only 35 s at two speeds" with scenarios {
  results = """
    Closing    Highest      at     Lowest      at  Result
       20 s  14.43 bar  2790 m  -1.43 bar  1550 m  VAPORIZES at 1550 m, too high at 2790 m
       30 s  11.38 bar  2790 m   0.38 bar  1550 m  too high at 2790 m
       35 s  10.61 bar  2790 m   0.58 bar     0 m  within limits
       60 s   9.08 bar  2790 m   0.58 bar     0 m  within limits
    Where water vaporizes, the real pressures differ, and the peaks may be far higher.

    """
  with_tool(() => {
    result = run_command("-", input: village_with_valve("[20, 30, 35, 60]", two_speeds))
    expect result.exit_code == 0 and result.stdout.contains(results)
    expect result.stdout.ends_with(
      "Recommended closing time: 35 s, including 5 s to reach 10% open.\n"
    )
  })
}

// Describes a level main by the lengths of its sections.
fn level_main(lengths: [F64], time_step: F64) -> Text {
  sections = lengths.map(length => """
    \{ "length_m": {length}, "diameter_mm": 300, "end_height_m": 60, "wave_speed_m_s": 1000,
      "friction_factor": 0.02, "max_pressure_bar": 16, "min_pressure_bar": -0.8 }
    """)
  """
    \{ "tank": \{ "water_level_m": 100, "outlet_height_m": 60 }, "sections": [{sections.join(",")}],
      "flow_l_s": 44, "closing_times_s": [5, 10, 40], "time_step_s": {time_step} }
    """
}

test "a short step that slows every wave by a sixth gets only a rough look" with scenarios {
  // The chosen step is 0.025 s, and finds that closing in 5 s vaporizes the water.
  set_time_limit(120s)
  with_tool(() => {
    result = run_command("- --svg out.svg", input: level_main(List.filled(250, 50.0), 0.02))
    expect result.exit_code == 4
    expect result.stdout.count(" -16.7%\n") == 250
    expect result.stdout.contains("5 s  8.97 bar  12500 m  -0.15 bar  12500 m  within limits\n")
    expect result.stdout.ends_with(
      "! breach\n\nRough look only: time_step_s is coarse, and may miss peaks. "
        + "Leave it out for a recommendation.\n"
    )
    expect read_file("out.svg") is some(picture) and not picture.contains("recommended")
  })
}

test "a short step that changes a wave speed by 1.13% gets its advice" with scenarios {
  with_tool(() => {
    result = run_command("-", input: level_main([12_450.0, 50.0], 0.01648))
    expect result.exit_code == 0 and result.stdout.contains(" +1.13%\n")
    expect result.stdout.contains("5 s  9.98 bar  12500 m  -1.11 bar  12500 m  VAPORIZES at ")
    expect result.stdout.ends_with("40 s, with the valve's opening shrinking at an even rate.\n")
  })
}
