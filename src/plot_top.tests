// What --plot-top does, through the whole command.
import server/scenarios { CommandResult, read_file, run_command }
import ./main { run_on, with_tool }
import ./pipeline { Pipeline }
import ./samples {
  fine_textbook, gate_at_two_speeds, low_tank, slow_village, textbook, village, village_with_limits,
}

// Checks a report from its first plot to its end.
fn expect_plots(line: Pipeline, options: Str, exit_code: Int, expected: Str) {
  with_tool(() => {
    result = run_on(line, options)
    expect result.exit_code == exit_code and result.stderr == ""
    start = result.stdout.find_bytes("Pressure in bar") else panic("a report has a plot")
    expect result.stdout[start..] == expected
  })
}

// ## What it changes

test "--plot-top makes a strong pipe's plot readable" with scenarios {
  line = Pipeline { ..village_with_limits([40, 40, 40]), closing_times_s: [15.0, 30.0] }
  expected = """
    Pressure in bar, closing in 15 s: within limits
        12 |
        11 |
        10 |                                                                ^^^^
         9 |                                                           ^^^^^
         8 |                                                      ^^^^^^
         7 |                                                  ^^^^^
         6 |                                             ^^^^^^
         5 |                 ^^^^^^^^^^^^^^^^^^    ^^^^^^^               vvvvvvv
         4 |            ^^^^^^                ^^^^^^              vvvvvvvv
         3 |        ^^^^^   vvvvvvvvvvvv                    vvvvvvv
         2 |    ^^^^^vvvvvvvv          vvvvvvvv      vvvvvvv
         1 |^^^^^vvvvv                        vvvvvvvv
         0 |--------------------------------------------------------------------
        -1 |~~~~~~~~~~~~~~~~~~~~~~~~~~~~~~~~~~~~~~~~~~~~~~~~~~~~~~~~~~~~~~~~~~~~
           +--------------------------------------------------------------------
            tank                                                   valve, 2790 m
    ^ highest  v lowest  = upper limit  - lower limit  ~ vapor pressure  ! breach
    Limits above 12 bar aren't shown.

    Recommended closing time: 15 s, with the valve's opening shrinking at an even rate.

    """
  expect_plots(line, "--plot-top 12", exit_code: 0, expected: expected)
}

test "a limit that equals the top is drawn, and one above it isn't, even with room" with scenarios {
  line = Pipeline {
    ..village_with_limits([10, 12.6, 13]),
    closing_times_s: [35.0, 60.0],
    valve: gate_at_two_speeds(),
  }

  expected = """
    Pressure in bar, closing in 35 s: within limits
        13 |                      ================
        12 |
        11 |                                                                   ^
        10 |=======================                                       ^^^^^
         9 |                                                         ^^^^^^
         8 |                                                     ^^^^^
         7 |                                                ^^^^^^
         6 |                     ^^^                    ^^^^^
         5 |                 ^^^^^ ^^^^^^^^^^^^^^ ^^^^^^^                   vvvv
         4 |            ^^^^^^                  ^^^                 vvvvvvvv
         3 |        ^^^^^    vvvvvvvvvv                      vvvvvvvv
         2 |    ^^^^^vvvvvvvvv        vvvvvvv         vvvvvvvv
         1 |^^^^^vvvvv                       vvvvvvvvvv
         0 |--------------------------------------------------------------------
        -1 |~~~~~~~~~~~~~~~~~~~~~~~~~~~~~~~~~~~~~~~~~~~~~~~~~~~~~~~~~~~~~~~~~~~~
           +--------------------------------------------------------------------
            tank                                                   valve, 2790 m
    ^ highest  v lowest  = upper limit  - lower limit  ~ vapor pressure  ! breach
    Limits above 12.6 bar aren't shown.

    Recommended closing time: 35 s, including 5 s to reach 10% open.

    """
  expect_plots(line, "--plot-top 12.60", exit_code: 0, expected: expected)
}

test "a top above every limit applies to every plot, and leaves nothing off" with scenarios {
  line = Pipeline { ..village_with_limits([10, 10, 11]), closing_times_s: [10.0, 15.0] }
  expected = """
    Pressure in bar, closing in 10 s: too high at 2790 m
        16 |
        15 |
        14 |
        13 |
        12 |                                                                  !!
        11 |                                     =========================^^!!!=
        10 |======================================                    ^^^^^
         9 |                                                      ^^^^^
         8 |                                                  ^^^^^
         7 |                                              ^^^^^
         6 |                   ^^^^^^^^^^^^^^       ^^^^^^
         5 |               ^^^^^            ^^^^^^^^^
         4 |           ^^^^^                                               vvvvv
         3 |       ^^^^^        vvvv                                vvvvvvvv
         2 |   ^^^^^    vvvvvvvvv  vvvvvv                   vvvvvvvv
         1 |^^^^vvvvvvvv                vvvvvvvv    vvvvvvvvv
         0 |-----------------------------------vvvvvv---------------------------
        -1 |~~~~~~~~~~~~~~~~~~~~~~~~~~~~~~~~~~~~~~~~~~~~~~~~~~~~~~~~~~~~~~~~~~~~
           +--------------------------------------------------------------------
            tank                                                   valve, 2790 m
    ^ highest  v lowest  = upper limit  - lower limit  ~ vapor pressure  ! breach

    Pressure in bar, closing in 15 s: within limits
        16 |
        15 |
        14 |
        13 |
        12 |
        11 |                                     ===============================
        10 |======================================                          ^^^^
         9 |                                                           ^^^^^
         8 |                                                      ^^^^^^
         7 |                                                  ^^^^^
         6 |                                             ^^^^^^
         5 |                 ^^^^^^^^^^^^^^^^^^    ^^^^^^^               vvvvvvv
         4 |            ^^^^^^                ^^^^^^              vvvvvvvv
         3 |        ^^^^^   vvvvvvvvvvvv                    vvvvvvv
         2 |    ^^^^^vvvvvvvv          vvvvvvvv      vvvvvvv
         1 |^^^^^vvvvv                        vvvvvvvv
         0 |--------------------------------------------------------------------
        -1 |~~~~~~~~~~~~~~~~~~~~~~~~~~~~~~~~~~~~~~~~~~~~~~~~~~~~~~~~~~~~~~~~~~~~
           +--------------------------------------------------------------------
            tank                                                   valve, 2790 m
    ^ highest  v lowest  = upper limit  - lower limit  ~ vapor pressure  ! breach

    Recommended closing time: 15 s, with the valve's opening shrinking at an even rate.

    """
  expect_plots(line, "--plot-top 16 --plot-all", exit_code: 0, expected: expected)
}

test "a top below the peaks gives each plot a scale that reaches its own peak" with scenarios {
  line = Pipeline { ..village(), closing_times_s: [10.0, 15.0] }
  expected = """
    Pressure in bar, closing in 10 s: too high at 2790 m
        12 |                                                                  !!
        11 |                                                              ^^!!!
        10 |                                                          ^^^^^
         9 |                                                      ^^^^^
         8 |                                                  ^^^^^
         7 |                                              ^^^^^
         6 |                   ^^^^^^^^^^^^^^       ^^^^^^
         5 |               ^^^^^            ^^^^^^^^^
         4 |           ^^^^^                                               vvvvv
         3 |       ^^^^^        vvvv                                vvvvvvvv
         2 |   ^^^^^    vvvvvvvvv  vvvvvv                   vvvvvvvv
         1 |^^^^vvvvvvvv                vvvvvvvv    vvvvvvvvv
         0 |-----------------------------------vvvvvv---------------------------
        -1 |~~~~~~~~~~~~~~~~~~~~~~~~~~~~~~~~~~~~~~~~~~~~~~~~~~~~~~~~~~~~~~~~~~~~
           +--------------------------------------------------------------------
            tank                                                   valve, 2790 m
    ^ highest  v lowest  = upper limit  - lower limit  ~ vapor pressure  ! breach
    Limits above 6 bar aren't shown.

    Pressure in bar, closing in 15 s: within limits
        11 |
        10 |                                                                ^^^^
         9 |                                                           ^^^^^
         8 |                                                      ^^^^^^
         7 |                                                  ^^^^^
         6 |                                             ^^^^^^
         5 |                 ^^^^^^^^^^^^^^^^^^    ^^^^^^^               vvvvvvv
         4 |            ^^^^^^                ^^^^^^              vvvvvvvv
         3 |        ^^^^^   vvvvvvvvvvvv                    vvvvvvv
         2 |    ^^^^^vvvvvvvv          vvvvvvvv      vvvvvvv
         1 |^^^^^vvvvv                        vvvvvvvv
         0 |--------------------------------------------------------------------
        -1 |~~~~~~~~~~~~~~~~~~~~~~~~~~~~~~~~~~~~~~~~~~~~~~~~~~~~~~~~~~~~~~~~~~~~
           +--------------------------------------------------------------------
            tank                                                   valve, 2790 m
    ^ highest  v lowest  = upper limit  - lower limit  ~ vapor pressure  ! breach
    Limits above 6 bar aren't shown.

    Recommended closing time: 15 s, with the valve's opening shrinking at an even rate.

    """
  expect_plots(line, "--plot-top 6 --plot-all", exit_code: 0, expected: expected)
}

test "a breach is marked beside limits that are left off" with scenarios {
  line = Pipeline { ..village_with_limits([25, 25, 8]), closing_times_s: [30.0, 60.0] }
  expected = """
    Pressure in bar, closing in 60 s: too high at 2790 m
        10 |
         9 |
         8 |                                     ==========================^^^!!
         7 |                                                         ^^^^^^^
         6 |                                                    ^^^^^^    vvvvvv
         5 |                     ^^                       ^^^^^^^  vvvvvvvv
         4 |                ^^^^^^^^^^^^^^^^^        ^^^^^^vvvvvvvvv
         3 |          ^^^^^^^vv       vvvvvv^^^^^^^^^^vvvvvv
         2 |     ^^^^^^vv                     vvvvvvv
         1 |^^^^^^v
         0 |--------------------------------------------------------------------
        -1 |~~~~~~~~~~~~~~~~~~~~~~~~~~~~~~~~~~~~~~~~~~~~~~~~~~~~~~~~~~~~~~~~~~~~
           +--------------------------------------------------------------------
            tank                                                   valve, 2790 m
    ^ highest  v lowest  = upper limit  - lower limit  ~ vapor pressure  ! breach
    Limits above 10 bar aren't shown.

    No tried closing time keeps the pipe within its limits.

    """
  expect_plots(line, "--plot-top 10", exit_code: 1, expected: expected)
}

test "the top applies in a rough look, and chooses the scale's steps" with scenarios {
  line = Pipeline {
    ..village_with_limits([40, 40, 40]),
    closing_times_s: [120.0],
    time_step_s: 0.02,
  }

  expected = """
    Pressure in bar, closing in 120 s: within limits
       8.5 |
       8.0 |                                                                  ^^
       7.5 |                                                               ^^^^
       7.0 |                                                             ^^^
       6.5 |                                                          ^^^
       6.0 |                                                       ^^^      vvvv
       5.5 |                                                    ^^^      vvv
       5.0 |                                                 ^^^    vvvvv
       4.5 |                     ^^^                       ^^    vvvv
       4.0 |                  ^^^^vv^^^^^               ^^^  vvvv
       3.5 |               ^^^vv    vvvv^^^^^        ^^^ vvvvv
       3.0 |            ^^^vv           vvvvv^^^^^^^^ vvvv
       2.5 |         ^^^^v                   vvvv^vvvv
       2.0 |       ^^^v                          vv
       1.5 |    ^^^v
       1.0 | ^^^v
       0.5 |^^
       0.0 |--------------------------------------------------------------------
      -0.5 |
      -1.0 |~~~~~~~~~~~~~~~~~~~~~~~~~~~~~~~~~~~~~~~~~~~~~~~~~~~~~~~~~~~~~~~~~~~~
           +--------------------------------------------------------------------
            tank                                                   valve, 2790 m
    ^ highest  v lowest  = upper limit  - lower limit  ~ vapor pressure  ! breach
    Limits above 8.5 bar aren't shown.

    Rough look only: time_step_s is coarse, and may miss peaks. Leave it out for a recommendation.

    """
  expect_plots(line, "--plot-top 8.5", exit_code: 4, expected: expected)
}

test "the top applies to the picture that --svg saves" with scenarios {
  with_tool(() => {
    expect run_command("pipe.json --plot-top 18 --svg out.svg")
      == run_command("pipe.json --plot-top 18")
    expect read_file("out.svg") is some(picture)
      and picture.contains(">Limits above 18 bar aren&#39;t shown.<")
  })
}

// ## What it leaves alone

// Takes out each plot's rows, and any line under its key.
fn without_plots(result: CommandResult) -> CommandResult {
  kept =
    result.stdout.lines().filter(line => not line.contains(" |") and not line.starts_with("Limits"))
  CommandResult { ..result, stdout: kept.join("\n") }
}

test "a top changes no table, advice, caution or exit code" with scenarios {
  set_time_limit(120s)

  // These get cautions, no time that will do, vapor and a rough look.
  line = each(
    fine_textbook(),
    Pipeline { ..fine_textbook(), closing_times_s: [0.0, 1.0] },
    Pipeline { ..fine_textbook(), tank: low_tank },
    textbook(),
  )
  options = each("", "--plot-all")
  with_tool(() => {
    usual = run_on(line, options)
    for top in ["0.00001", "16", "92233720368547.75807"] {
      topped = run_on(line, "{options} --plot-top {top}")
      expect topped != usual and without_plots(topped) == without_plots(usual)
    }
  })
}

// ## Reading its number

test "a top that isn't above 0 with up to five decimals is refused, with no notice" with scenarios {
  top = each("0", "-3", "high", "12.600001", "0.000001", "nan", "inf", "")
  with_tool(() => {
    result = run_on(slow_village(), "--plot-top {top}")
    expect result.exit_code == 2 and result.stdout == ""
    expect result.stderr.starts_with("hammer: --plot-top") and result.stderr.count("\n") == 1
  })
}
