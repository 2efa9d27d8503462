#!/bin/sh
# Warns the worker while a real job is near its limit. Each case has a folder of its own, and they
# run together.
set -eu
. "$(dirname "$0")/helpers.sh"

# Takes a little over half of a 4s turn to save.
cat > slow.sh <<'END'
for i in $(seq 400); do
  if [ -d "$FILL_SAVE" ]; then echo 1 > "$FILL_SAVE/state"; sleep 2.2; exit 75; fi
  sleep 0.05
done
exit 1
END

# Sends the worker a warning. $1 is this job's helper, whose parent is the worker.
cat > warn.sh <<'END'
sleep 0.6
kill -USR1 "$(cut -d' ' -f4 /proc/$1/stat)"
exec sh ../slow.sh
END

# Takes the save_every of the job that's near its limit.
warn() {
  far='1,2h,1k,,sh ../slow.sh'
  given 5 'a,1,2h,1k,,sh ../warn.sh $PPID' "b,$far" "c,$far" "d,$far" \
    "near,1,8s,1k,$1,sh ../slow.sh"
  expect 3 'near: saved$' jobs.csv --bandwidth 1M --grace 1s --save-delay 4s
  check [ "$(grep -c ',saved$' run/resume.csv)" = 5 ]
}

warning_meets_limit_save() { warn 1h; }
warning_meets_limit() { warn ''; }

run_cases warning_meets_limit_save warning_meets_limit
