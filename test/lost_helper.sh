#!/bin/sh
# Kills the helper process that tracks a job, which is its shell's parent. A simulated job has none.
set -eu

check() {
  "$@" || { echo "failed: $*"; cat log; exit 1; }
}

# Runs the worker, and checks its exit code.
fill() {
  expected=$1
  shift
  code=0
  "$PROGRAM" jobs.csv --nodes hosts --time 1h "$@" > summary 2> log || code=$?
  check [ "$code" = "$expected" ]
}

# The next job fails if it shares its node with the lost one's program.
cat > lost.sh <<'END'
echo "$FILL_NODES" > lost-node
kill -KILL "$1"
for i in $(seq 30); do sleep 0.1; touch alive; done
END
cat > next.sh <<'END'
rm -f alive
sleep 1
[ "$FILL_NODES" != "$(cat lost-node)" ] || [ ! -e alive ]
END
cat > jobs.csv <<'END'
name,nodes,limit,command
lost,1,1m,sh lost.sh $PPID; true
filler,1,1m,sleep 1
next,1,1m,sh next.sh
END
printf 'n1\nn2\n' > hosts
fill 1 --out one
check grep -q 'next: finished' log
