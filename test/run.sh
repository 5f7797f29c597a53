#!/bin/sh
# Plays the switch for the built program, $PROGRAM, through a real pipe and on the real clock.
set -eu

# Waits for up to 30 seconds, until the orders have this text in them.
await() {
  for _ in $(seq 300); do
    if grep -qF -- "$1" orders; then return; fi
    sleep 0.1
  done
  echo "expected $1, but got: $(cat orders)"
  exit 1
}

start() {
  : > orders
  "$PROGRAM" run state --retry-after 1s < events > orders &
  worker=$!
  exec 3> events
}

mkfifo events
start
echo '{"event":"callback","caller":"ann","phone":"0101","hours":["00:00-24:00"]}' >&3
echo '{"event":"call","caller":"bob","call":"c1"}' >&3
echo '{"event":"free","adviser":"kim"}' >&3
await '"order":"dial","call":"out-1-1"'

# Ann's phone is busy, so Bob is helped meanwhile. Her retry comes by the clock.
echo '{"event":"ended","call":"out-1-1"}' >&3
await '"order":"connect","caller":"bob"'
echo '{"event":"free","adviser":"lee"}' >&3
await '"order":"dial","call":"out-1-2"'

kill -TERM "$worker"
wait "$worker" 2> /dev/null || [ $? = 143 ]
await '"order":"hang_up","call":"out-1-2"'
await '"owed":[{"caller":"ann"'

# Another worker takes over, and is killed while it's ringing her. The third stops that ring.
start
echo '{"event":"free","adviser":"lee"}' >&3
await '"order":"dial","call":"out-1-3"'
kill -KILL "$worker"
wait "$worker" 2> /dev/null || true
"$PROGRAM" run state < /dev/null > orders
await '"order":"hang_up","call":"out-1-3"'
"$PROGRAM" report state | grep -q 'Callbacks still owed: 1'

# The folder has callers' phone numbers, so it's private whatever the umask is.
(umask 0 && "$PROGRAM" run private < /dev/null > /dev/null)
[ "$(ls -ld private | cut -c1-10)" = drwx------ ]
[ "$(ls -l private/line | cut -c1-10)" = -rw------- ]

# So is a saved line that was restored with other permissions.
chmod 644 private/line
"$PROGRAM" run private < /dev/null > /dev/null
[ "$(ls -l private/line | cut -c1-10)" = -rw------- ]

# The folder is restored while a worker runs. That one stops, and leaves the next one's line alone.
start
echo '{"event":"postpone","caller":"ann","not_before":"2099-03-05 14:00"}' >&3
await '"order":"queued"'
mv state old && cp -a old state
echo '{"event":"callback","caller":"cy","phone":"0303","hours":["00:00-24:00"]}' |
  "$PROGRAM" run state > /dev/null
kill -TERM "$worker"
status=0
wait "$worker" || status=$?
[ "$status" = 1 ]
"$PROGRAM" report state | grep -q 'Callbacks still owed: 2'
