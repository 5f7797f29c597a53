#!/bin/sh
# A line far longer than a real one: 10,000 callbacks, each with a captioner, and 200 advisers.
set -eu

hours='"hours":["00:00-24:00"]'
helpers='"helpers":[{"role":"captioner","phone":"18001",'$hours',"answer_seconds":5}]'
for n in $(seq 10000); do
  printf '{"event":"callback","caller":"c%s","phone":"0%s",%s,%s}\n' "$n" "$n" "$hours" "$helpers"
done > callbacks
"$PROGRAM" run state < callbacks > orders
[ "$(grep -c '"order":"queued"' orders)" = 10000 ]

# After a restart, the first 200 places are the ones that are dialed.
for n in $(seq 200); do printf '{"event":"free","adviser":"a%s"}\n' "$n"; done |
  "$PROGRAM" run state > orders
sed -n 's/.*"order":"dial".*"role":"caller","caller":"c\([0-9]*\)".*/\1/p' orders | sort -n > dialed
seq 200 | diff - dialed
"$PROGRAM" report state | grep -q 'Callbacks still owed: 10000'
