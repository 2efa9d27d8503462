#!/bin/sh
# Gives real jobs a process that outlives SIGKILL. A debugger can hold one at its exit, which looks
# just like one that's stuck in a disk call.
set -eu
. "$(dirname "$0")/helpers.sh"

# Holds the processes that the named files give, until there's a file named `release`.
cat > hold.py <<'END'
import ctypes, os, sys, time
SEIZE, CONTINUE, STOP_AT_EXIT = 0x4206, 7, 0x40
ptrace = ctypes.CDLL(None).ptrace
ptrace.argtypes = [ctypes.c_long] * 4
end = time.time() + 60
for name in sys.argv[1:]:
    while time.time() < end and not (os.path.exists(name) and os.path.getsize(name)):
        time.sleep(0.01)
    if ptrace(SEIZE, int(open(name).read()), 0, STOP_AT_EXIT) != 0:
        sys.exit(1)
    open(name + ".held", "w").close()
while time.time() < end and not os.path.exists("release"):
    pid, status = os.waitpid(-1, os.WNOHANG)
    if pid and os.WIFSTOPPED(status) and status >> 16 == 0:
        ptrace(CONTINUE, pid, 0, os.WSTOPSIG(status))
    time.sleep(0.01)
END

touch release
sleep 5 & echo $! > probe
python3 hold.py probe || echo 'it needs python3, and the right to trace a process' > "$SKIP_FILE"
kill $!
[ -e probe.held ] || exit 0
rm release

cat > stuck.sh <<'END'
sleep 60 & echo $! > "$FILL_JOB"
until [ -e "$FILL_JOB.held" ]; do sleep 0.05; done
END

# A job can end by itself, be stopped, or lose its helper. The rest have to make do with one node.
cat > jobs.csv <<'END'
name,nodes,limit,command
exits,1,1m,sh stuck.sh
stopped,1,5s,sh stuck.sh; sleep 60
lost,1,1m,sh stuck.sh; kill -KILL $PPID
first,1,1m,"until [ $(grep -c 'out of use' log) = 3 ]; do sleep 0.05; done"
wide,2,1m,true
leaves,1,1m,sleep 60 & true
last,1,1m,true
END
seq -f 'n%g' 4 > hosts
python3 hold.py exits stopped lost &
trap 'touch release; wait' EXIT
code=0
timeout 40 "$PROGRAM" jobs.csv --nodes hosts --out out --time 1h --grace 1s > summary 2> log \
  || code=$?

check [ "$(grep -c 'started on.*n[123]' log)" = 3 ]
check [ "$code" = 1 ]
check [ "$(echo $(ls out/results))" = 'exits first last leaves' ]
check grep -q '^wide,.*,not started$' out/resume.csv
