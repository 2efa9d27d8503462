#!/bin/sh
# Runs 1,000 real jobs on 128 nodes. The jobs themselves check the rules: each takes a lock on its
# nodes, and on the storage while it saves, and fails if someone else has it.
set -eu
. "$(dirname "$0")/helpers.sh"

seq -f 'n%g' 128 > hosts
mkdir locks
cat > job.sh <<'END'
set -e
locks=$(echo "locks/$FILL_NODES" | sed 's|,| locks/|g')
mkdir $locks
trap 'rmdir $locks' EXIT
if [ "$1" = short ]; then sleep 0.1; exit 0; fi

until [ -d "$FILL_SAVE" ]; do sleep 0.2; done
mkdir locks/storage
head -c 1000000 /dev/zero > "$FILL_SAVE/state"
rmdir locks/storage
exit 75
END

echo name,nodes,limit,save_size,command > jobs.csv
for i in $(seq 8); do echo "long$i,2,10h,1M,sh job.sh long"; done >> jobs.csv
for i in $(seq 992); do
  nodes=$((i % 3 + 1))
  [ $((i % 100)) != 0 ] || nodes=100
  echo "short$i,$nodes,$((60 + i % 7 * 20))s,,sh job.sh short"
done >> jobs.csv

"$PROGRAM" jobs.csv --nodes hosts --out out --time 1h --bandwidth 100M > summary 2> log &
check timeout 300 sh -c 'until [ "$(grep -c ": finished" log)" = 992 ]; do sleep 0.2; done'
kill $!
code=0
wait $! || code=$?

check [ "$code" = 3 ]
check [ "$(ls out/results | wc -l)" = 992 ]
check [ "$(grep -c ',saved$' out/resume.csv)" = 8 ]
check [ "$(wc -l < out/idle.csv)" = 129 ]
