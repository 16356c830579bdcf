#!/bin/sh
# Runs the village with a step of 0.0002 s, which is announced as slow and then gets its advice.
# From the project's top: stet build && PROGRAM=tmp/main slow/fine_village.sh
set -e
. "$(dirname "$0")/../test/helpers.sh"

slow_village > slow.json
expect_exit 0 "$PROGRAM" - < slow.json
expect_results <<'END'
hammer: this will take a while: about 8.2 million steps of 11866 points. A time_step_s above 0.00471 is quicker, but gives only a rough look.
   15 s  10.27 bar  2790 m  0.58 bar  0 m  within limits
   20 s   9.53 bar  2790 m  0.58 bar  0 m  within limits
   30 s   8.85 bar  2790 m  0.58 bar  0 m  within limits
   60 s   8.23 bar  2790 m  0.58 bar  0 m  within limits
Recommended closing time: 15 s, with the valve's opening shrinking at an even rate.
END
