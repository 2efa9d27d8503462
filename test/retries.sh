#!/bin/sh
# Runs real jobs that crash. Each case has a folder of its own, and they run together.
set -eu
. "$(dirname "$0")/helpers.sh"

# Finishes on try number $1. Try number n before that exits with 10 + n.
cat > flaky.sh <<'END'
echo try >> tries
n=$(wc -l < tries)
if [ "$n" -lt "$1" ]; then exit $((10 + n)); fi
touch flaky.done
END

# Takes $1 seconds, and is killed at the end of its first try.
cat > killed.sh <<'END'
sleep "$1"
if [ -e "$FILL_OUTPUT/tried" ]; then exit 0; fi
touch "$FILL_OUTPUT/tried"
kill -KILL $$
END

# Saves, crashes once, and then finishes from that save.
cat > long.sh <<'END'
if [ -e crashed ]; then test -s "$FILL_RESTORE/state"; exit; fi
if [ -n "$FILL_RESTORE" ]; then touch crashed; exit 9; fi
for i in $(seq 400); do
  if [ -d "$FILL_SAVE" ]; then echo 1 > "$FILL_SAVE/state"; exit 75; fi
  sleep 0.05
done
exit 1
END

# Crashes twice, and the first time kills its helper, $1, and leaves a process behind. It locks
# itself and its node until the last of its processes is gone.
cat > untidy.sh <<'END'
exec 8> "$FILL_JOB.lock" 9> "$FILL_NODES.lock"
flock -n 8 && flock -n 9 || touch shared
if mkdir "$FILL_OUTPUT/first"; then kill -KILL "$1"; sleep 60; fi
if mkdir "$FILL_OUTPUT/second"; then exit 1; fi
END

finishes_on_its_last_try() {
  given 1 'flaky,1,1m,,,sh ../flaky.sh 3'
  expect 0 'flaky: failed: exit code 12, and will be tried again$' jobs.csv --retries 2
}

runs_out_of_retries() {
  given 1 'flaky,1,1m,,,sh ../flaky.sh 5'
  expect 1 'flaky: failed: exit code 13$' jobs.csv --retries 2
  expect 0 'flaky: finished$' run/resume.csv --retries 1
}

goes_ahead_of_the_line() {
  given 2 'slow,1,30m,,,until [ -e flaky.done ]; do sleep 0.1; done' \
    'flaky,1,1m,,,sh ../flaky.sh 2' 'wide,2,1m,,,true' 'small,1,1m,,,test -e flaky.done'
  expect 0 'small: finished$' jobs.csv --retries 1
  check [ "$(grep -c 'small: started' log)" = 1 ]
}

has_a_fresh_limit_and_its_old_output() {
  given 1 'killed,1,7s,,,exec sh ../killed.sh 4'
  expect 0 'killed: failed: killed by signal 9, and will be tried again$' jobs.csv --retries 1
}

resumes_from_its_save() {
  given 1 'long,1,10m,1k,1200ms,sh ../long.sh'
  expect 0 'long: finished$' jobs.csv --retries 1 --bandwidth 1M --save-delay 1s --grace 1s
}

is_not_tried_again_past_its_limit() {
  given 1 'late,1,1s,,,if mkdir tried; then sleep 60; fi'
  expect 1 'late: failed: ran past its limit$' jobs.csv --retries 3 --grace 500ms
}

many_crash_at_once() {
  given 32 "$(seq -f 'job%g,1,5m,,,sh ../untidy.sh $PPID' 200)"
  expect 0 'job200: finished$' jobs.csv --retries 2
  check [ ! -e shared ]
  check [ "$(grep -c 'will be tried again$' log)" = 400 ]
}

run_cases finishes_on_its_last_try runs_out_of_retries goes_ahead_of_the_line \
  has_a_fresh_limit_and_its_old_output resumes_from_its_save is_not_tried_again_past_its_limit \
  many_crash_at_once
