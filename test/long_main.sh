#!/bin/sh
# Runs the built program on a 60 km main of 200 sections, with 4,000 cells and two air vessels.
set -e
. "$(dirname "$0")/helpers.sh"

awk 'BEGIN {
  printf "{\"tank\": {\"water_level_m\": 260, \"outlet_height_m\": 250}, \"sections\": ["
  for (i = 1; i <= 200; i++) {
    printf "%s{\"length_m\": %d, \"diameter_mm\": %d, \"end_height_m\": %.1f,", \
      (i > 1 ? "," : ""), 250 + i * 37 % 100, 600 - 50 * int(i / 70), 200 - i / 2 + 12 * sin(i / 5)
    if (i % 100 == 0) printf "\"air_vessel\": {\"volume_l\": 3000, \"air_l\": 500},"
    printf "\"wave_speed_m_s\": 1100, \"friction_factor\": 0.015, \"max_pressure_bar\": 20}"
  }
  print "], \"flow_l_s\": 220, \"closing_times_s\": [5, 60, 300, 600], \"time_step_s\": 0.0136}"
}' > main.json

# That step is coarse, so this is a rough look.
expect_exit 4 "$PROGRAM" main.json --svg main.svg
grep -q '^ *200 ' out

# These results are from before the program was tuned. Each run is paused many times in a round, and
# the runs share the real cores, which they don't in a test.
expect_results <<'END'
    5 s  24.22 bar  54561 m  0.98 bar  0 m  too high at 54561 m
   60 s  23.84 bar  54561 m  0.98 bar  0 m  too high at 54561 m
  300 s  19.16 bar  54561 m  0.98 bar  0 m  within limits
  600 s  17.29 bar  54561 m  0.98 bar  0 m  within limits
Rough look only: time_step_s is coarse, and may miss peaks. Leave it out for a recommendation.
END

# The time that's plotted is chosen just as a recommended one is.
grep -q '^Pressure in bar, closing in 300 s: within limits' out
test "$(grep -c '>Closing in ' main.svg)" = 4
