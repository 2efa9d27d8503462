#!/bin/sh
# Runs one list after another with --out . , among the files that real jobs have left half done.
set -eu
. "$(dirname "$0")/helpers.sh"

out=.
echo n1 > hosts
cat > first.csv <<'END'
name,nodes,limit,command
selfmade,1,1m,mkdir -p results/selfmade; echo half > results/selfmade/x; exit 1
heat,1,1m,echo 300K > $FILL_OUTPUT/old; exit 1
typo,1,1m,exit 127
END
expect 1 'selfmade: failed: exit code 1' first.csv
expect 2 selfmade resume.csv --accept-changed

cat > second.csv <<'END'
name,nodes,limit,command
heat,1,1m,test -e $FILL_OUTPUT/old && grep -q ^selfmade resume.csv
END
expect 2 heat second.csv
expect 0 'heat: finished' second.csv --accept-changed

printf '%s\n' 'name, nodes, limit , command' 'typo, 1, 1m, true' > third.csv
expect 0 'typo: finished' third.csv

# Once its own results are out of the way, the job runs again.
mv results/selfmade half
expect 1 'selfmade: failed: exit code 1' resume.csv
