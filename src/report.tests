import ./samples { textbook }

expect rounded(0.0048319, 4) == "0.004832"
expect rounded(-12.351, 3) == "-12.4"
expect rounded(2.0, 3) == "2"

test "an adjusted wave speed is reported, with a caution if the step is coarse" {
  line = Pipeline { ..textbook(), time_step_s: 0.3 }
  expect cells(line, Grid(line)) == """
    Section  Length  Cells  Wave speed        Used  Adjustment
          1  1000 m      3    1000 m/s  1111.1 m/s      +11.1%
    The time step is 0.3 s.
    Caution: that's coarse, and may miss peaks. Leave out time_step_s for a finer one.

    """
}

test "even a tiny adjustment is reported" {
  line = Pipeline { ..textbook(), time_step_s: 0.0010000001 }
  expect cells(line, Grid(line)).contains(" -0.00001%\n")
  expect cells(textbook(), Grid(textbook())).contains(" none\n")
}
