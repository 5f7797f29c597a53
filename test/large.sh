#!/bin/sh
# A line far longer than a real one: 10,000 callbacks, each with a captioner, and 200 advisers.
set -eu

hours='"hours":["00:00-24:00"]'
helpers='"helpers":[{"role":"captioner","phone":"18001",'$hours',"answer_seconds":5}]'
for n in $(seq 10000); do
  printf '{"event":"callback","caller":"c%s","phone":"0%s",%s,%s}\n' "$n" "$n" "$hours" "$helpers"
done > callbacks
"$PROGRAM" run state < callbacks > orders
[ "$(grep -c '"order":"queued"' orders)" = 10000 ]

# After a restart, the first 200 places are the ones that are dialed.
for n in $(seq 200); do printf '{"event":"free","adviser":"a%s"}\n' "$n"; done |
  "$PROGRAM" run state > orders
sed -n 's/.*"order":"dial".*"role":"caller","caller":"c\([0-9]*\)".*/\1/p' orders | sort -n > dialed
seq 200 | diff - dialed
"$PROGRAM" report state | grep -q 'Callbacks still owed: 10000'

# Far dates are found quickly: for 10,000 callers, and among 5,000 dates that a relative can't make.
far='"hours":["Tue 03:00-04:00","9999-12-30 10:00-11:00"],"not_before":"2099-01-01 00:00"'
for n in $(seq 10000); do
  printf '{"event":"callback","caller":"c%s","phone":"0%s",%s}\n' "$n" "$n" "$far"
done > callbacks
dates=$(seq 5000 9999 | sed 's/.*/"&-06-01 10:00-11:00"/' | paste -sd, -)
relative='{"role":"relative","phone":"2","hours":["9999-06-01 10:30-11:00"]}'
printf '{"event":"callback","caller":"ann","phone":"1","hours":[%s],"helpers":[%s]}\n' \
  "$dates" "$relative" >> callbacks
"$PROGRAM" run far --open 09:00-17:00 < callbacks > orders
[ "$(grep -c '"order":"queued".*"earliest":"9999-12-30 10:00"' orders)" = 10000 ]
grep -q '"caller":"ann","ticket":10001,"ahead":10000,"earliest":"9999-06-01 10:30"' orders
[ "$("$PROGRAM" report far | grep -c '  9999-12-30 10:00  Tue 03:00-04:00, 9999')" = 10000 ]

# With two numbers each, the first ones are rung, and the report has both for all 10,000.
for n in $(seq 10000); do
  printf '{"event":"callback","caller":"c%s","phone":"0%s","other_phone":"7%s",%s,%s}\n' \
    "$n" "$n" "$n" "$hours" "$helpers"
done > callbacks
for n in $(seq 200); do printf '{"event":"free","adviser":"a%s"}\n' "$n"; done >> callbacks
"$PROGRAM" run two < callbacks > orders
sed -n 's/.*"order":"dial".*"phone":"0\([0-9]*\)","role":"caller".*/\1/p' orders | sort -n > dialed
seq 200 | diff - dialed
[ "$("$PROGRAM" report two | grep -c ' 0\([0-9]*\), 7\1 ')" = 10000 ]

# With a hundred callers to each phone, only the first on each is rung.
for n in $(seq 10000); do
  printf '{"event":"callback","caller":"c%s","phone":"0%s",%s,%s}\n' \
    "$n" "$(((n - 1) / 100))" "$hours" "$helpers"
done > callbacks
for n in $(seq 200); do printf '{"event":"free","adviser":"a%s"}\n' "$n"; done >> callbacks
"$PROGRAM" run shared < callbacks > orders
sed -n 's/.*"order":"dial".*"role":"caller","caller":"c\([0-9]*\)".*/\1/p' orders | sort -n > dialed
seq 1 100 10000 | diff - dialed
