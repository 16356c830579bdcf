# What the scripts in test/ and slow/ share. A script that reads this goes on in an empty folder.
project=$(cd "$(dirname "$0")/.." && pwd)
examples=$project/examples
PROGRAM=$(realpath "$PROGRAM")
scratch=$(mktemp -d)
trap 'rm -r "$scratch"' EXIT
cd "$scratch"

# ## Checks

# Runs a command, saves what it prints in the files out and err, and checks its exit code.
expect_exit() {
  expected_code=$1
  shift
  code=0
  "$@" > out 2> err || code=$?
  if [ "$code" != "$expected_code" ]; then
    echo "$*: expected exit code $expected_code, but got $code: $(cat err)"
    exit 1
  fi
}

expect_text() {
  grep -qF -- "$2" "$1" || { echo "expected '$2' in $1, but got: $(cat "$1")"; exit 1; }
}

# Compares the last command's notice, its row for each run and its advice with standard input.
expect_results() {
  { cat err; grep -E ' s .* bar .* bar |^(Recommended|No tried|Rough look|Caution)' out; } > results
  diff - results
}

# ## Descriptions

# Gives a time step to the description on standard input.
with_step() {
  sed "s/\"flow_l_s\"/\"time_step_s\": $1, &/"
}

# A level pipe with no friction, in which water moves at 1 m/s under a head of 150 m.
textbook_closing_in() {
  cat <<END
{ "tank": { "water_level_m": 150, "outlet_height_m": 0 },
  "sections": [{ "length_m": 1000, "diameter_mm": 200, "end_height_m": 0,
                 "wave_speed_m_s": 1000, "friction_factor": 0, "max_pressure_bar": 20 }],
  "flow_l_s": 31.41592654, "closing_times_s": [$1] }
END
}

# A 10 km main whose valve is 20 m past a vessel. Its chosen step is 0.02 s.
past_vessel() {
  cat <<'END'
{ "tank": { "water_level_m": 21, "outlet_height_m": 16 },
  "sections": [{ "length_m": 10000, "diameter_mm": 150, "end_height_m": 0,
                 "wave_speed_m_s": 1000, "friction_factor": 0.02, "max_pressure_bar": 16,
                 "air_vessel": { "volume_l": 8000, "air_l": 4000 } },
               { "length_m": 20, "diameter_mm": 150, "end_height_m": 0,
                 "wave_speed_m_s": 1000, "friction_factor": 0.02, "max_pressure_bar": 16 }],
  "flow_l_s": 9, "closing_times_s": [0.41, 10] }
END
}

# The village, with a step so short that it's announced as slow.
slow_village() {
  sed 's/"closing_times_s": .*/"closing_times_s": [15, 20, 30, 60]/' "$examples/village.json" |
    with_step 0.0002
}
