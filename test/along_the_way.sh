#!/bin/sh
# Runs real jobs that have a save_every. Each case has a folder of its own, and they run together.
set -eu
. "$(dirname "$0")/helpers.sh"

# Finishes once it has resumed from save number $1. With --writers 1, it fails if two save at once.
cat > steps.sh <<'END'
n=0
if [ -n "$FILL_RESTORE" ]; then n=$(cat "$FILL_RESTORE/n"); fi
if [ "$n" -ge "$1" ]; then touch "$FILL_JOB.done"; exit 0; fi
for i in $(seq 400); do
  if [ -d "$FILL_SAVE" ]; then
    mkdir writing || exit 7
    echo $((n + 1)) > "$FILL_SAVE/n"
    sleep 0.2
    rmdir writing
    exit 75
  fi
  sleep 0.05
done
exit 1
END

cat > crash.sh <<'END'
if [ -e mended ]; then
  test -n "$FILL_RESTORE" || exit 8
elif [ -n "$FILL_RESTORE" ]; then
  exit 9
fi
exec sh ../steps.sh 2
END

cat > hog.sh <<'END'
for i in $(seq 400); do
  if [ -d "$FILL_SAVE" ]; then echo more >> "$FILL_SAVE/state"; fi
  sleep 0.05
done
exit 1
END

# Finishes once all eight jobs have saved. Fails if it's asked for a second save before that.
cat > once.sh <<'END'
mkdir -p saved
all_saved() { [ "$(ls saved | wc -l)" -eq 8 ]; }
for i in $(seq 70); do
  if all_saved; then exit 0; fi
  if [ -d "$FILL_SAVE" ]; then
    if [ -n "$FILL_RESTORE" ]; then all_saved; exit; fi
    echo 1 > "$FILL_SAVE/state"
    touch "saved/$FILL_JOB"
    sleep 0.3
    exit 75
  fi
  sleep 0.2
done
exit 1
END

saving='--bandwidth 1M --grace 1s'

keeps_its_nodes() {
  given 1 'long,1,10m,1k,1200ms,sh ../steps.sh 3' 'next,1,1m,,,test -e long.done'
  expect 0 'long: finished' jobs.csv $saving --save-delay 1s
}

rejoins_the_line() {
  given 1 'long,1,4s,1k,1h,sh ../steps.sh 1' 'short,1,1m,,,test ! -e long.done'
  expect 0 'long: finished' jobs.csv $saving --save-delay 1s
}

keeps_its_save_after_a_crash() {
  given 1 'long,1,10m,1k,1200ms,sh ../crash.sh'
  expect 1 'long: failed: exit code 9' jobs.csv $saving --save-delay 1s
  touch mended
  expect 0 'long: finished' run/resume.csv $saving --save-delay 1s
}

limit_saves_take_turns() {
  job='1,6s,1k,1h,sh ../steps.sh 1'
  given 3 "a,$job" "b,$job" "c,$job"
  expect 0 'c: finished' jobs.csv $saving --save-delay 1s
}

limit_keeps_counting() {
  given 2 'first,1,6s,,,sleep 2' 'wide,2,1m,,,test -d run/saves/long && test ! -e long.done' \
    'long,1,5s,1k,1200ms,sh ../steps.sh 4'
  expect 0 'long: finished' jobs.csv $saving --save-delay 1s
}

endless_save_is_stopped() {
  given 2 'hog,1,10m,1k,1200ms,sh ../hog.sh' 'long,1,8s,1k,1h,sh ../steps.sh 1'
  expect 1 'long: finished' jobs.csv $saving --save-delay 1s
  check grep -q '^hog,.*failed: was still writing' run/resume.csv
}

# Only five whole turns fit before the limits.
none_is_saved_twice_first() {
  later='1,12400ms,1k,1h,sh ../once.sh'
  sooner='1,12s,1k,1h,sh ../once.sh'
  given 8 "j1,$later" "j2,$later" "j3,$later" "j4,$later" "j5,$later" \
    "j6,$sooner" "j7,$sooner" "j8,$sooner"
  expect 0 'j8: finished' jobs.csv $saving --save-delay 2s
}

run_cases keeps_its_nodes rejoins_the_line keeps_its_save_after_a_crash limit_saves_take_turns \
  limit_keeps_counting endless_save_is_stopped none_is_saved_twice_first
