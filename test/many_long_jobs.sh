#!/bin/sh
# Runs 300 real jobs that have a save_every on 128 nodes, with more saves due than writers. Each job
# takes a lock on itself and its node, and checks that it was given its latest save.
set -eu
. "$(dirname "$0")/helpers.sh"

seq -f 'n%g' 128 > hosts
mkdir locks
cat > job.sh <<'END'
set -e
mkdir "locks/$FILL_JOB" "locks/$FILL_NODES"
trap 'rmdir "locks/$FILL_JOB" "locks/$FILL_NODES"' EXIT
n=0
[ -z "$FILL_RESTORE" ] || read -r n < "$FILL_RESTORE/n"
[ "$n" = "$(ls "$FILL_OUTPUT" | wc -l)" ]
[ "$n" -lt 2 ] || exit 0

until [ -d "$FILL_SAVE" ]; do sleep 0.2; done
: > "$FILL_OUTPUT/$n"
echo $((n + 1)) > "$FILL_SAVE/n"
exit 75
END

# One job in ten only has limit saves.
echo name,nodes,limit,save_size,save_every,command > jobs.csv
for i in $(seq 300); do
  times=10m,1k,1s
  [ $((i % 10)) != 0 ] || times=14s,1k,1h
  echo "job$i,1,$times,sh job.sh"
done >> jobs.csv

check timeout 300 sh -c '"$PROGRAM" jobs.csv --nodes hosts --out out --time 1h --bandwidth 1G \
  --writers 32 --save-delay 4s --grace 3s > summary 2> log'
check [ "$(ls out/results | wc -l)" = 300 ]
check [ "$(grep -c ': saved$' log)" = 540 ]
check [ "$(grep -c ': saved, and back in the line$' log)" = 60 ]
check grep -q '^cut off, work lost  *0  *0s ' summary
