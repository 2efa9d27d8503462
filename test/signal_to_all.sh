#!/bin/sh
# Signals the worker, the helpers and all of the jobs' processes together, as a batch system may.
set -eu
. "$(dirname "$0")/helpers.sh"

# Each job notes its helper, and its shell, which leads its process group.
start='echo $PPID -$$ > $FILL_JOB.pids;'

# This job carries on through the signal, and saves when it's asked.
cat > patient.sh <<'END'
trap '' TERM USR1 USR2 XCPU
: > "$FILL_JOB.started"
until [ -d "$FILL_SAVE" ]; do sleep 0.05; done
echo 1 > "$FILL_SAVE/state"
exit 75
END

# This one exits with 0 at the signal, and the next step mustn't begin.
cat > polite.sh <<'END'
trap 'exit 0' TERM USR1 USR2 XCPU
: > "$FILL_JOB.started"
while :; do sleep 0.05; done
END

cat > jobs.csv <<END
name,nodes,limit,save_size,save_signal,command
watches,1,2h,1K,,$start sh patient.sh
listens,1,2h,1K,USR1,$start sh patient.sh
polite,1,30m,,,$start sh polite.sh; touch ran-on
END
seq -f 'n%g' 3 > hosts

# Runs the list, and sends this signal to everything once this many jobs have started.
signal_all() {
  rm -rf out ./*.pids ./*.started
  "$PROGRAM" jobs.csv --nodes hosts --out out --time 1h --bandwidth 1G > summary 2> log &
  trap 'kill -s KILL $!' EXIT
  check timeout 30 sh -c "until [ \$(ls | grep -c started) = $2 ]; do sleep 0.05; done"

  # The worker is held still, so that every process has the signal before it acts.
  kill -s STOP $!
  kill -s "$1" -- $(cat ./*.pids) $!
  kill -s CONT $!
  code=0
  wait $! || code=$?
  trap - EXIT
  check [ "$code" = 3 ]
}

ulimit -c 0
for signal in TERM USR1 USR2 XCPU; do
  signal_all $signal 3
  check [ "$(echo $(sed 's/.*,//' out/resume.csv))" = 'status saved saved interrupted' ]
  check [ ! -e ran-on ]
done

# These jobs save at SIGTERM, so they all do at once, though only one can have a turn.
cat > eager.sh <<'END'
trap 'mkdir -p "$FILL_SAVE"; echo 1 > "$FILL_SAVE/state"; exit 75' TERM
: > "$FILL_JOB.started"
while :; do sleep 0.05; done
END
echo name,nodes,limit,save_size,save_signal,command > jobs.csv
for name in a b c; do echo "$name,1,2h,1K,TERM,$start exec sh eager.sh"; done >> jobs.csv
signal_all TERM 3
check [ "$(grep -c ',saved$' out/resume.csv)" = 3 ]
check [ "$(echo $(cat out/saves/*/1/state))" = '1 1 1' ]
