#!/bin/sh
# Stops real jobs in the middle of their saves. A simulated job has no shell between it and the
# worker, so only these show what a signal does to that shell.
set -eu

check() {
  "$@" || { echo "failed: $*"; cat log; exit 1; }
}

# Waits until this many files match a pattern.
await() {
  check timeout 30 sh -c "until [ \$(ls -d $2 2> /dev/null | wc -l) = $1 ]; do sleep 0.05; done"
}

# This job only completes its save once it has been told to stop.
cat > late.sh <<'END'
trap : USR1 USR2 INT TERM
touch "$FILL_JOB.started"
until [ -d "$FILL_SAVE" ]; do sleep 0.05; done
echo first > "$FILL_SAVE/state"
touch "$FILL_JOB.saving"
until [ -e go ]; do sleep 0.05; done
echo last >> "$FILL_SAVE/state"
exit 75
END

echo n1 > hosts
cat > jobs.csv <<'END'
name,nodes,limit,save_size,command
job,1,1h,1K,sh late.sh
END

"$PROGRAM" jobs.csv --nodes hosts --out out --time 1h --grace 1m --bandwidth 1G > summary 2> log &
await 1 '*.started'
kill -s TERM $!
await 1 '*.saving'
kill -s INT $!
check timeout 30 sh -c 'until grep -q "stopping every job" log; do sleep 0.05; done'
sleep 1
touch go
wait $! || true
check grep -q last out/saves/job/1/state
