# What the scripts in this folder share. This file has no #!, so it isn't run as one of them.

# Runs a command. If that fails, ends the script and shows what the worker printed.
check() {
  "$@" && return
  echo "failed in $PWD: $*"
  [ ! -e summary ] || cat summary
  [ ! -e log ] || { head -n -100 log | grep failed || true; tail -n 100 log; }
  exit 1
}

# Takes the number of nodes, and then the rows of the job list.
given() {
  seq -f 'n%g' "$1" > hosts
  shift
  printf '%s\n' name,nodes,limit,save_size,save_every,command "$@" > jobs.csv
}

# Runs the worker. Takes the exit code that it has to give, and then the list and the options.
fill() {
  expected=$1 code=0
  shift
  "$PROGRAM" "$@" --nodes hosts > summary 2> log || code=$?
  check [ "$code" = "$expected" ]
  [ "$code" != 2 ] || check [ ! -s summary ]
}

# The --out folder that `expect` uses. A script may choose another.
out=run

# Runs the worker with an hour to go. Takes the exit code, a pattern that the log has to match, and
# then the list and any more options.
expect() {
  expected=$1 pattern=$2
  shift 2
  fill "$expected" "$@" --out "$out" --time 1h
  check grep -q "$pattern" log
}

# Runs the named functions together, each in a folder of its own, and fails if any of them does.
run_cases() {
  pids= failed=0
  for name in "$@"; do
    (mkdir "$name"; cd "$name"; "$name") &
    pids="$pids $!"
  done

  for pid in $pids; do wait "$pid" || failed=1; done
  return $failed
}
