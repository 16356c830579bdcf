#!/bin/sh
# Runs the built program on a 22 km main of 50 sections, with its two air vessels and without them.
# This is the load that the program is tuned on, and these results are from before it was tuned.
# From the project's top: stet build && PROGRAM=tmp/main slow/surveyed_main.sh
set -e
. "$(dirname "$0")/../test/helpers.sh"

expect_exit 0 "$PROGRAM" "$examples/surveyed_main.json"
expect_results <<'END'
hammer: this will take a while: about 16 million steps of 4239 points. A time_step_s above 0.004898 is quicker, but gives only a rough look.
   10 s  20.22 bar  21976 m  0.98 bar  0 m  too high at 21976 m
   20 s  19.99 bar  21976 m  0.98 bar  0 m  too high at 21976 m
   30 s  19.37 bar  21976 m  0.98 bar  0 m  too high at 21976 m
   45 s  17.98 bar  21976 m  0.98 bar  0 m  too high at 21976 m
   60 s  17.75 bar  21976 m  0.98 bar  0 m  too high at 21976 m
   90 s  16.62 bar  21976 m  0.98 bar  0 m  too high at 21976 m
  120 s  15.16 bar  21976 m  0.98 bar  0 m  within limits
  180 s  13.59 bar  21976 m  0.98 bar  0 m  within limits
  240 s  13.10 bar  21976 m  0.98 bar  0 m  within limits
  300 s  12.79 bar  21976 m  0.98 bar  0 m  within limits
  450 s  12.44 bar  21492 m  0.98 bar  0 m  within limits
  600 s  12.28 bar  21492 m  0.98 bar  0 m  within limits
Recommended closing time: 120 s, with the valve's opening shrinking at an even rate.
END

grep -v air_vessel "$examples/surveyed_main.json" > no_vessels.json
expect_exit 0 "$PROGRAM" no_vessels.json
expect_results <<'END'
   10 s  22.26 bar  21672 m  -2.90 bar  6675 m  VAPORIZES at 6675 m, too high at 21672 m
   20 s  21.60 bar  21806 m  -1.11 bar  7181 m  VAPORIZES at 7181 m, too high at 21806 m
   30 s  20.91 bar  21976 m  -0.39 bar  7181 m  too low at 7181 m, too high at 21976 m
   45 s  19.76 bar  21976 m   0.54 bar  7181 m  too high at 21976 m
   60 s  18.27 bar  21976 m   0.98 bar     0 m  too high at 21976 m
   90 s  15.62 bar  21976 m   0.98 bar     0 m  within limits
  120 s  14.51 bar  21976 m   0.98 bar     0 m  within limits
  180 s  13.45 bar  21976 m   0.98 bar     0 m  within limits
  240 s  13.00 bar  21976 m   0.98 bar     0 m  within limits
  300 s  12.74 bar  21976 m   0.98 bar     0 m  within limits
  450 s  12.43 bar  21492 m   0.98 bar     0 m  within limits
  600 s  12.27 bar  21492 m   0.98 bar     0 m  within limits
Recommended closing time: 90 s, with the valve's opening shrinking at an even rate.
END
