// The input that the command refuses, and what it says.
import json
import server/scenarios { read_file, run_command }
import ./main { refused, run_on, with_tool }
import ./pipeline { AirVessel, Pipeline, Section, Tank }
import ./samples {
  gate_at_two_speeds, gate_with_falling_curve, hot_village, pipe, slow_village, textbook_json,
  village, village_in_kilometers, village_json, with_curve,
}

const tank_too_low = "the tank is too low to drive flow_l_s out of the valve"

// ## Reading the description

test "a file that's missing, or isn't named, is refused" with scenarios {
  with_tool(() => {
    expect run_command("x") == refused(`"x": no such file or folder`)
    expect run_command("").exit_code == 2
  })
}

test "a number that's out of its range is refused by name" with scenarios {
  description = textbook_json.replace(`"diameter_mm": 200`, `"diameter_mm": 0`)
  with_tool(() => {
    expect run_command("-", input: description)
      == refused(`"sections[0].diameter_mm": must be above 0`)
  })
}

test "a misspelled limit is refused by name" with scenarios {
  summit = `"end_height_m": 136,`
  description = village_json.replace(summit, summit + ` "min_presure_bar": 1,`)
  with_tool(() => {
    result = run_command("-", input: description)
    expect result.exit_code == 2 and result.stdout == ""
    expect result.stderr.contains("min_presure_bar")
  })
}

test "an air pressure in kPa is refused, and in bar it shows the vapor" with scenarios {
  line = Pipeline { ..hot_village(), closing_times_s: [8.0, 15.0], air_pressure_bar: 1.013 }
  in_kpa = json.encode(line).replace(`"air_pressure_bar":1.01300`, `"air_pressure_bar":101.3`)
  with_tool(() => {
    expect run_command("-", input: in_kpa)
      == refused(`"air_pressure_bar": is in bar, and must be at most 2`)

    result = run_on(line)
    expect result.stdout.contains(" VAPORIZES at ")
    expect result.exit_code == 0 and result.stdout.contains("Recommended closing time: 15 s,")
  })
}

// ## An impossible route

test "the village with its lengths in kilometers is refused" with scenarios {
  with_tool(() => {
    expect run_on(village_in_kilometers())
      == refused(`"sections[0]": rises or falls by more than its length_m`)
  })
}

test "a riser that's 5 mm too short gets advice, and one of 15 mm is named" with scenarios {
  riser = pipe(30.0, end_height_m: 125.995, max_bar: 10)
  too_steep = pipe(10.0, end_height_m: 136.015, max_bar: 10)
  rest = pipe(970.0, end_height_m: 100.0, max_bar: 10)
  tower = Pipeline {
    tank: Tank { water_level_m: 156.5, outlet_height_m: 156.0 },
    sections: [riser, rest],
    flow_l_s: 25.0,
    closing_times_s: [10.0],
  }

  with_tool(() => {
    upright = run_on(tower)
    expect upright.exit_code == 0
    expect upright.stdout.contains("10 s  6.44 bar  1000 m  0.04 bar  0 m  within limits\n")
    expect upright.stdout.ends_with("10 s, with the valve's opening shrinking at an even rate.\n")

    expect run_on(Pipeline { ..tower, sections: [riser, too_steep, rest] })
      == refused(`"sections[1]": rises or falls by more than its length_m`)
  })
}

test "a vessel that would start in a vacuum is refused" with scenarios {
  var line = Pipeline { ..village(), closing_times_s: [15.0] }
  line.sections[1].end_height_m = 170.0
  line.sections[1].air_vessel = AirVessel { volume_l: 900.0, air_l: 300.0 }
  with_tool(() => {
    expect run_on(line)
      == refused("an air vessel is so high that the steady flow leaves it in a vacuum")
  })
}

test "a route is plotted if its length can be added up, and is refused if not" with scenarios {
  vast = Section { ..pipe(1e308, diameter_mm: 1e150), wave_speed_m_s: 1e308, friction_factor: 0.0 }
  line = Pipeline {
    tank: Tank { water_level_m: 100.0, outlet_height_m: 0.0 },
    sections: [vast],
    flow_l_s: 1e-20,
    closing_times_s: [1.0],
  }

  with_tool(() => {
    expect run_on(line, "--svg out.svg").exit_code == 0
    expect read_file("out.svg") is some(picture) and not picture.contains("Infinity")
    expect run_on(Pipeline { ..line, sections: [vast, vast] })
      == refused("the sections are too long to add up")
  })
}

// ## An impossible valve

test "a curve that falls is refused by name" with scenarios {
  with_tool(() => {
    expect run_on(Pipeline { ..village(), valve: gate_with_falling_curve() }) == refused(
      `"valve.curve": kv_m3_h must be 0 at 0% open, never be negative or fall, and end above 0`
    )
  })
}

test "a first stage that takes a whole closing time is refused by name" with scenarios {
  var line = Pipeline { ..village(), valve: gate_at_two_speeds() }
  line.closing_times_s = each([35.0, 5.0, 60.0], [1e9, 5.0])
  with_tool(() => {
    expect run_on(line)
      == refused(`"valve.first_stage": time_s must be above 0 and below every closing time`)
  })
}

test "a valve that's too small is refused, unless the tank is too low" with scenarios {
  line = Pipeline { ..village(), valve: with_curve([(100.0, 60.0)]) }
  with_tool(() => {
    expect run_on(line)
      == refused("the valve is too small to pass flow_l_s, even when it's fully open")
    expect run_on(Pipeline { ..line, flow_l_s: 500.0 }) == refused(tank_too_low)
  })
}

// ## A job that's refused isn't announced as slow

test "a closing time of 1e308, or a flow of 500 l/s, is refused with no notice" with scenarios {
  with_tool(() => {
    expect run_on(Pipeline { ..slow_village(), flow_l_s: 500.0 }) == refused(tank_too_low)
    expect run_on(Pipeline { ..village(), closing_times_s: [1e308] })
      == refused("a run would take more time steps than can be counted")
  })
}

// Each of these is refused without a run's results.
type Mistake =
  | too_steep
  | too_much_flow
  | huge_tank_level
  | huge_first_pipes
  | huge_last_pipe
  | huge_first_time
  | huge_last_time
  | huge_vessel
  | vessel_in_vacuum
  | empty_curve
  | small_valve

fn village_with(mistake: Mistake) -> Pipeline {
  var line = village()
  match mistake {
    :too_steep => line.sections[0].length_m = 9.0
    :too_much_flow => line.flow_l_s = 500.0
    :huge_tank_level => line.tank.water_level_m = 1e20
    :huge_first_pipes => for index in 0..2 { line.sections[index].diameter_mm = 1e100 }
    :huge_last_pipe => line.sections[2].diameter_mm = 1e20
    :huge_first_time => line.closing_times_s.insert(0, 1e308)
    :huge_last_time => line.closing_times_s.push(1e20)
    :huge_vessel => line.sections[2].air_vessel = AirVessel { volume_l: 1e101, air_l: 1e100 }
    :vessel_in_vacuum => {
      line.sections[1].end_height_m = 236.0
      line.sections[1].air_vessel = AirVessel { volume_l: 900.0, air_l: 300.0 }
    }
    :empty_curve => line.valve = with_curve([])
    :small_valve => line.valve = with_curve([(100.0, 60.0)])
  }

  line
}

test "a refusal that needs no run is one line, and the same for a slow job" with scenarios {
  line = village_with(each(Mistake.all))
  with_tool(() => {
    quick = run_on(Pipeline { ..line, time_step_s: 0.1 })
    expect quick.exit_code == 2 and quick.stderr.count("\n") == 1
    expect run_on(Pipeline { ..line, time_step_s: slow_village().time_step_s }) == quick
  })
}
