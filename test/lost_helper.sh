#!/bin/sh
# Kills the helper process that tracks a job, which is its shell's parent. A simulated job has none.
set -eu
. "$(dirname "$0")/helpers.sh"

# The next job fails if it shares its node with the lost one's program.
cat > lost.sh <<'END'
echo "$FILL_NODES" > lost-node
kill -KILL "$1"
for i in $(seq 30); do sleep 0.1; touch alive; done
END
cat > next.sh <<'END'
rm -f alive
sleep 1
[ "$FILL_NODES" != "$(cat lost-node)" ] || [ ! -e alive ]
END
cat > jobs.csv <<'END'
name,nodes,limit,command
lost,1,1m,sh lost.sh $PPID; true
filler,1,1m,sleep 1
next,1,1m,sh next.sh
END
printf 'n1\nn2\n' > hosts
fill 1 jobs.csv --time 1h --out one
check grep -q 'next: finished' log

# Each of these jobs holds a lock on its node, which lasts until the last of its processes is gone.
cat > shape.sh <<'END'
exec 9> "$FILL_NODES.lock"
flock -n 9 || { touch shared; exit 1; }
nest() { if [ "$1" = 0 ]; then sleep 60; else (nest $(($1 - 1)); true); fi; }
case $1 in
  plain) sleep 60 & ;;
  deaf) (trap '' TERM HUP INT; sleep 60) & ;;
  session) setsid sleep 60 & ;;
  orphan) (env -i setsid sleep 60 &) ;;
  nested) nest 12 & ;;
  paused) sleep 60 & kill -STOP $! ;;
  breeding) for i in $(seq 500); do (sleep 60 &); sleep 0.02; done & ;;
  tidy) sleep 0.1; exit 0 ;;
esac
sleep 0.1
kill -KILL "$2"
sleep 60
END

# The helpers die together, and among jobs that end well, so a process could be anyone's.
{
  echo name,nodes,limit,command
  for round in 1 2 3 4 5 6; do
    for shape in plain deaf session orphan nested paused breeding tidy; do
      echo "$shape$round,1,1m,sh shape.sh $shape \$PPID; true"
    done
  done
} > jobs.csv
seq -f 'n%g' 8 > hosts
fill 1 jobs.csv --time 1h --out many
check [ ! -e shared ]
check [ "$(grep -c ',failed: killed by signal 9$' many/resume.csv)" = 42 ]
check [ "$(ls many/results | wc -l)" = 6 ]
for node in $(cat hosts); do check flock -n "$node.lock" true; done

# What the batch script started before it became the worker isn't a job's, and nor are its orphans.
cat > batch.sh <<'END'
sleep 60 & echo $! > monitor.pid
(until [ -e began ]; do sleep 0.05; done; sleep 60 & echo $! > orphan.pid) &
exec "$PROGRAM" jobs.csv --nodes hosts --time 1h --out batch
END
cat > jobs.csv <<'END'
name,nodes,limit,command
first,8,1m,touch began; until [ -s orphan.pid ]; do sleep 0.05; done; sleep 1
lost,8,1m,sleep 60 & kill -KILL $PPID
next,8,1m,true
END
sh batch.sh > summary 2> log || true
check grep -q 'next: finished' log
check kill "$(cat monitor.pid)"
check kill "$(cat orphan.pid)"
