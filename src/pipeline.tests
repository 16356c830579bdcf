import ./samples { textbook_json }

// Says why the textbook description is refused after one change to it.
fn refusal(before: Str, after: Str) -> Text {
  _ = parse(textbook_json.replace(before, after)) catch e { return "{e}" }
  "accepted"
}

test "what's left out takes its default" {
  line = parse(textbook_json)
  expect line.closing_times_s == [8.0, 0.0, 4.0]
  expect line.water_temperature_c == 20.0
  expect line.air_pressure_bar == 1.01325
  expect line.sections[0].min_pressure_bar == 0
}

// Most tests of the command encode a Pipeline, and so wouldn't notice if a name were changed.
test "what's optional is read by the name that README.md gives it" {
  line = parse("""
    \{ "tank": \{ "water_level_m": 150, "outlet_height_m": 0 },
      "sections": [
        \{ "length_m": 1000, "diameter_mm": 200, "end_height_m": 0, "wave_speed_m_s": 1000,
          "friction_factor": 0, "max_pressure_bar": 20, "min_pressure_bar": -0.8,
          "air_vessel": \{ "volume_l": 900, "air_l": 300, "gas_exponent": 1.4 } }
      ],
      "flow_l_s": 30, "closing_times_s": [4], "water_temperature_c": 80, "air_pressure_bar": 0.9 }
    """)
  expect line.water_temperature_c == 80.0 and line.air_pressure_bar == 0.9
  expect line.sections[0].min_pressure_bar == -0.8
  expect line.sections[0].air_vessel
    == AirVessel { volume_l: 900.0, air_l: 300.0, gas_exponent: 1.4 }
}

test "a mistake is refused by its place" {
  expect refusal("200", "0") == `"sections[0].diameter_mm": must be above 0`
  expect refusal("[8, 0, 4]", "[]") == `"closing_times_s": can't be empty`
  expect refusal("[8, 0, 4]", "[8, -1]") == `"closing_times_s[1]": can't be negative`
  expect refusal("150", "-1") == `"tank": has its water level below its outlet`
  expect refusal("20 }", "0 }")
    == `"sections[0]": needs a max_pressure_bar above its min_pressure_bar`
}

test "a misspelled limit is refused" {
  expect refusal("20 }", `20, "min_presure_bar": 1 }`).contains("min_presure_bar")
}

test "a number that isn't finite is refused" {
  expect refusal("150", each("1e999", `"NaN"`, `"Infinity"`)).contains("water_level_m")
}

fn air_refusal(given: Str) -> Text {
  refusal(`"flow_l_s"`, "\"air_pressure_bar\": {given}, \"flow_l_s\"")
}

// This goes from the highest summits to the deepest mines.
type Millibars = Int where 300 <= it <= 1500

test "any real air pressure is accepted in bar, and in no unit that would hide vapor" (
  millibars: Millibars,
) {
  bar = F64(millibars) / 1000.0
  expect air_refusal(bar.to_fixed(3)) == "accepted"

  // These are meters of water, psi, inches of mercury, kPa, mm of mercury, hPa and Pa.
  per_bar = each(10.2, 14.5, 29.53, 100.0, 750.06, 1000.0, 100_000.0)
  expect air_refusal((bar * per_bar).to_fixed(3))
    == `"air_pressure_bar": is in bar, and must be at most 2`
}

test "an air pressure may be just 2 bar, and has to be above 0" {
  expect air_refusal(each("2", "2.00000", "0.00001")) == "accepted"
  expect air_refusal("2.00001") == `"air_pressure_bar": is in bar, and must be at most 2`
  expect air_refusal(each("0", "-1")) == `"air_pressure_bar": must be above 0`
}
