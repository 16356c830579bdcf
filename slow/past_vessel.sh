#!/bin/sh
# Checks the cautioned 0.41 s of test/run.sh with a quarter of its step, which finds it unsafe.
# From the project's top: stet build && PROGRAM=tmp/main slow/past_vessel.sh
set -e

output=$("$PROGRAM" - <<'END'
{ "tank": { "water_level_m": 21, "outlet_height_m": 16 },
  "sections": [{ "length_m": 10000, "diameter_mm": 150, "end_height_m": 0,
                 "wave_speed_m_s": 1000, "friction_factor": 0.02, "max_pressure_bar": 16,
                 "air_vessel": { "volume_l": 8000, "air_l": 4000 } },
               { "length_m": 20, "diameter_mm": 150, "end_height_m": 0,
                 "wave_speed_m_s": 1000, "friction_factor": 0.02, "max_pressure_bar": 16 }],
  "flow_l_s": 9, "closing_times_s": [0.41, 10], "time_step_s": 0.005 }
END
)

for expected in \
  '0.41 s  2.56 bar  10020 m  -0.04 bar  10020 m  too low at 10020 m' \
  'Recommended closing time: 10 s'
do
  echo "$output" | grep -qF "$expected" || { echo "expected '$expected' in: $output"; exit 1; }
done
