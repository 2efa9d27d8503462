#!/bin/sh
# Sends the log into a pipe that nobody is reading, as under a pager or a stalled connection.
set -eu
. "$(dirname "$0")/helpers.sh"

# Each job logs over 400 bytes, so together they're well over what a pipe holds.
seq -f 'n%g' 32 > hosts
{
  echo name,nodes,limit,save_size,command
  echo 'saver,1,2h,1K,until [ -d $FILL_SAVE ]; do sleep 0.05; done; touch $FILL_SAVE/a; exit 75'
  seq -f '%0200g,1,1m,,true' 400
} > jobs.csv

mkfifo pipe
"$PROGRAM" jobs.csv --nodes hosts --out out --time 1h --bandwidth 1G > pipe 2>&1 &
trap 'kill -s KILL $!' EXIT
exec 3< pipe

# The jobs run, the save is made and the reports are written before a byte has been read.
check timeout 40 sh -c 'until [ "$(ls out/results 2> /dev/null | wc -l)" = 400 ]; do sleep 0.1; done'
kill $!
check timeout 40 sh -c 'until [ -e out/idle.csv ]; do sleep 0.1; done'
check grep -q '^saver,.*,saved$' out/resume.csv

# No line is lost, and the summary comes last.
cat <&3 > log
code=0
wait $! || code=$?
trap - EXIT
check [ "$code" = 3 ]
check [ "$(grep -c ': finished$' log)" = 400 ]
check [ "$(tail -n 1 log | cut -c 1-5)" = total ]
