#!/bin/sh
# Runs real shell jobs through the built program, for what the simulated ones can't show.
set -eu
. "$(dirname "$0")/helpers.sh"

printf 'n1\nn2\n' > hosts

# A job that ignores SIGTERM, or leaves a process behind, is gone before the next has its nodes.
cat > jobs.csv <<'END'
name,nodes,limit,command
stubborn,2,2s,trap '' TERM; echo $$ > stubborn.pid; sleep 100
leaves,2,20s,setsid sleep 100 & echo $! > left.pid
after,2,20s,! kill -0 $(cat stubborn.pid) && ! kill -0 $(cat left.pid)
moves,1,20s,"cd / && echo $FILL_JOB $FILL_NODES $FILL_NODE_COUNT > ""$FILL_OUTPUT/who""; echo hello"
missing,1,20s,./no-such-program
END
fill 1 jobs.csv --out basic --time 1m --grace 500ms
check grep -q 'stubborn: failed: ran past its limit' log
check grep -q 'missing: failed: exit code 127' log
check [ -d basic/results/after ]
check [ "$(cat basic/results/moves/who)" = 'moves n1 1' ]
check [ "$(cat basic/logs/moves.log)" = hello ]

# One job watches for its save folder, and one waits for a signal. Each counts its runs in its save.
cat > saver.sh <<'END'
runs=0
[ -z "$FILL_RESTORE" ] || runs=$(cat "$FILL_RESTORE/runs")
[ "$runs" -lt 2 ] || { echo "$runs" > "$FILL_OUTPUT/runs"; exit 0; }
save() { echo $((runs + 1)) > "$FILL_SAVE/runs"; exit 75; }
trap save USR1
until [ "$1" = watch ] && [ -d "$FILL_SAVE" ]; do sleep 0.05; done
save
END
cat > jobs.csv <<'END'
name,nodes,limit,save_size,save_signal,command
watcher,1,1h,1K,,sh saver.sh watch
listener,1,1h,1K,USR1,true && sh saver.sh listen
END
options='--out saving --time 8s --grace 500ms --bandwidth 1G --save-delay 2s --save-window 5s'
fill 3 jobs.csv $options
fill 3 saving/resume.csv $options
check [ "$(echo saving/saves/*/*)" = 'saving/saves/listener/2 saving/saves/watcher/2' ]
fill 0 saving/resume.csv $options
check [ "$(cat saving/results/watcher/runs) $(cat saving/results/listener/runs)" = '2 2' ]

# Once a job's results have been taken away, its last save has no output to carry on from.
mv saving/results/watcher archived
fill 1 jobs.csv $options
check [ ! -e saving/results/watcher ]
check grep -q 'save has no output folder. Put back partial/watcher, or remove' saving/resume.csv

# SIGTERM has the jobs save at once. SIGKILL takes them down with the worker.
cat > jobs.csv <<'END'
name,nodes,limit,save_size,command
job,1,1h,1K,echo $$ > job.pid; exec sh saver.sh watch
END
for signal in TERM KILL; do
  rm -f job.pid
  "$PROGRAM" jobs.csv --nodes hosts --out ending --time 10m --bandwidth 1G > summary 2> log &
  check timeout 20 sh -c 'until [ -s job.pid ]; do sleep 0.05; done'
  kill -s $signal $!
  wait $! || true
  check timeout 20 sh -c 'while kill -0 "$(cat job.pid)" 2> /dev/null; do sleep 0.05; done'
  check [ "$(cat ending/saves/job/1/runs)" = 1 ]
  check grep -q '^job,' ending/resume.csv
done
