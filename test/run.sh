#!/bin/sh
# Tests the output and exit codes of the built program, $PROGRAM.
set -e
. "$(dirname "$0")/helpers.sh"

echo '<svg/>' > plot.svg
expect_exit 0 "$PROGRAM" "$examples/village.json" --svg plot.svg
expect_text plot.svg '(recommended)'
expect_text out 'Recommended closing time: 15 s'
if grep Caution out; then exit 1; fi

# The chosen cells are fine enough: nearly five times as many give the same peak.
expect_text out '15 s  10.27 bar'
with_step 0.001 < "$examples/village.json" > fine.json
expect_exit 0 "$PROGRAM" fine.json
expect_text out '15 s  10.27 bar'

expect_exit 0 "$PROGRAM" "$examples/village_with_vessel.json"
expect_text out 'Recommended closing time: 2 s'

expect_exit 0 "$PROGRAM" "$examples/village_with_valve.json"
expect_text out '35 s  10.61 bar'
expect_text out 'Recommended closing time: 35 s, including 5 s to reach 10% open.'

# The real vector code gives Joukowsky's surge: 14.71 bar from the tank, and 10 more or less.
textbook_closing_in 0 > sudden.json
expect_exit 1 "$PROGRAM" sudden.json
expect_text out ' 24.71 bar '
expect_text out ' 4.70 bar '

# Closing in 20 steps just past a vessel gets a caution, and slow/past_vessel.sh shows why.
past_vessel > past_vessel.json
expect_exit 0 "$PROGRAM" past_vessel.json
expect_text out 'The time step is 0.02 s.'
expect_text out '0.41 s  2.50 bar  10020 m  0.14 bar  10020 m  within limits'
expect_text out 'Recommended closing time: 0.41 s'
expect_text out 'Caution: a closing this sudden'

# A link is judged by the file that it leads to.
sed 's/flow_l_s/flow_ls/' "$examples/village.json" > draft.json
ln -s draft.json draft.svg
ln -s plot.svg picture.svg
textbook_closing_in 7 | with_step 0.1 > quick.json
expect_exit 2 "$PROGRAM" quick.json --svg draft.svg
expect_text err --svg
expect_text draft.json flow_ls
expect_exit 4 "$PROGRAM" quick.json --svg picture.svg
expect_text plot.svg '>Closing in 7 s'

# A device or a pipe takes the picture. So does a stream that goes to a log, which loses nothing.
expect_exit 4 "$PROGRAM" quick.json --svg /dev/null
mkfifo pipe
timeout 60 cat pipe > piped.svg &
expect_exit 4 "$PROGRAM" quick.json --svg pipe
wait
cmp piped.svg plot.svg
ln -s /dev/stdout stream
for stream in /dev/stdout /dev/fd/1 /dev/stderr stream; do
  echo earlier > log
  "$PROGRAM" quick.json --svg "$stream" >> log 2>&1 || test $? = 4
  expect_text log earlier
  expect_text log '>Closing in 7 s'
done

expect_exit 2 "$PROGRAM" missing
expect_text err 'no such file or folder'

expect_exit 0 "$PROGRAM" --help
expect_text out usage
expect_text out '--plot-top BAR'

# Runs that share the cores give just what they do on one.
expect_exit 0 env STET_CORES=1 "$PROGRAM" "$examples/village.json" --plot-all
mv out alone
expect_exit 0 env STET_CORES=4 "$PROGRAM" "$examples/village.json" --plot-all
cmp alone out

# A quick job isn't announced, and a slow one is. It's stopped once it has been, and
# slow/fine_village.sh runs it to its end.
test ! -s err
slow_village > slow.json
"$PROGRAM" slow.json > out 2> err &
job=$!
for _ in $(seq 300); do
  if grep -q 'rough look' err; then break; fi
  sleep 0.1
done
kill "$job" 2> /dev/null || true
wait "$job" 2> /dev/null || true
expect_text err 'hammer: this will take a while: about 8.2 million steps of 11866 points.'
expect_text err 'A time_step_s above 0.00471 is quicker, but gives only a rough look.'
