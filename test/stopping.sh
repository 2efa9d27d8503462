#!/bin/sh
# Stops real jobs in the middle of their saves. A simulated job has no shell between it and the
# worker, so only these show what a signal does to that shell.
set -eu
. "$(dirname "$0")/helpers.sh"

# Waits until this many files match a pattern.
await() {
  check timeout 30 sh -c "until [ \$(ls -d $2 2> /dev/null | wc -l) = $1 ]; do sleep 0.05; done"
}

# This job only completes its save once it has been told to stop.
cat > late.sh <<'END'
trap : USR1 USR2 INT TERM
touch "$FILL_JOB.started"
until [ -d "$FILL_SAVE" ]; do sleep 0.05; done
echo first > "$FILL_SAVE/state"
: > "$FILL_JOB.saving"  # The save signal could kill a `touch`.
until [ -e go ]; do sleep 0.05; done
echo last >> "$FILL_SAVE/state"
exit 75
END

# Adds a job for each way of being asked to save, with this command.
add() {
  for signal in '' USR1 USR2 INT TERM; do echo "$1-$signal,1,1h,1K,$signal,$2"; done >> jobs.csv
}

# However the command is written, the worker has to see the exit code that the whole line gives.
echo name,nodes,limit,save_size,save_signal,command > jobs.csv
add plain 'sh late.sh'
add exec 'exec sh late.sh'
add second 'true && sh late.sh'
add first 'sh late.sh && touch ran-on'
add finishing 'sh late.sh; code=$?; echo more >> $FILL_SAVE/state; exit $code'

# A step that's stopped mustn't be followed by the next, even if it exits with 0.
echo 'trap "exit 0" TERM; touch polite.started; sleep 100 & wait' > polite.sh
cat >> jobs.csv <<'END'
killed,1,30m,,,touch killed.started; sleep 100; touch ran-on
polite,1,30m,,,sh polite.sh; touch ran-on
END

seq -f 'n%g' 27 > hosts
"$PROGRAM" jobs.csv --nodes hosts --out out --time 1h --grace 1m --bandwidth 1G --writers 25 \
  > summary 2> log &
trap 'kill -s KILL $!' EXIT
await 27 '*.started'
kill -s TERM $!
await 25 '*.saving'
kill -s INT $!
check timeout 30 sh -c 'until grep -q "stopping every job" log; do sleep 0.05; done'
sleep 1
touch go
wait $! || true
trap - EXIT

check [ "$(grep -c ',saved$' out/resume.csv) $(grep -c ',interrupted$' out/resume.csv)" = '25 2' ]
check [ "$(grep -l last out/saves/*/1/state | wc -l)" = 25 ]
check [ "$(grep -l more out/saves/finishing-*/1/state | wc -l)" = 5 ]
check [ ! -e ran-on ]
