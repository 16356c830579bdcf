#!/bin/sh
# Checks the cautioned 0.41 s of test/run.sh with a quarter of its step, which finds it unsafe.
# From the project's top: stet build && PROGRAM=tmp/main slow/past_vessel.sh
set -e
. "$(dirname "$0")/../test/helpers.sh"

past_vessel | with_step 0.005 > finer.json
expect_exit 0 "$PROGRAM" finer.json
expect_results <<'END'
 0.41 s  2.56 bar  10020 m  -0.04 bar  10020 m  too low at 10020 m
   10 s  2.32 bar  10020 m   0.32 bar  10020 m  within limits
Recommended closing time: 10 s, with the valve's opening shrinking at an even rate.
END
