#!/bin/sh
# Records real processes with the built program, $PROGRAM. It runs in an empty folder.
set -eu

# Runs a command, saves what it prints in the files out and err, and checks its exit code.
expect_exit() {
  expected_code=$1
  shift
  code=0
  "$@" > out 2> err || code=$?
  if [ "$code" != "$expected_code" ]; then
    echo "$*: expected exit code $expected_code, but got $code: $(cat err)"
    exit 1
  fi
}

expect_text() {
  grep -qF -- "$2" "$1" || { echo "expected '$2' in $1, but got: $(cat "$1")"; exit 1; }
}

# Checks how many times $work was counted in a run. Starting a program reads a few kilobytes more.
expect_work() {
  bytes=$(sed 's/.*"total_bytes":\([0-9]*\).*/\1/' "appetite-runs/runs/$1.json")
  [ $((bytes / 10000000)) = "$2" ] || { echo "$1: expected $2 x 10 MB, but got $bytes"; exit 1; }
}

wait_for_file() {
  timeout 30 sh -c 'until [ -s "$1" ]; do sleep 0.05; done' sh "$1"
}

expect_gone() {
  if grep -qs VmRSS "/proc/$(cat "$1")/status"; then echo "$1 is still running"; exit 1; fi
}

# This reads 5 MB and writes 5 MB.
work='head -c 5000000 /dev/zero > /dev/null'

# The test keeps its arguments and its output, and bytes after the last sample are counted.
expect_exit 0 "$PROGRAM" record quick -- sh -c "sleep 0.1; $work; echo \"\$1\"" sh '--a b'
expect_text out '--a b'
expect_work quick 1

# Recording never accepts a run, or replaces one.
[ ! -e appetite-runs/baseline.json ]
expect_exit 2 "$PROGRAM" record quick -- touch ran
expect_text err 'already a run named quick'
[ ! -e ran ]

# Children and orphans are counted once each, however briefly they live. cat waits for the orphan.
expect_exit 0 "$PROGRAM" record busy --interval 1ms -- sh -c "
  for round in \$(seq 50); do $work & ($work &) 3>&1 | cat; done
  wait; sleep 0.5"
expect_work busy 100

# So are workers that nobody waits for, because their parent ignores SIGCHLD.
expect_exit 0 "$PROGRAM" record unwaited --interval 20ms -- python3 -c "
import signal, subprocess
signal.signal(signal.SIGCHLD, signal.SIG_IGN)
for _ in range(3): subprocess.run('$work; sleep 0.5', shell=True)"
expect_work unwaited 3

# A daemon is measured while it runs, and is stopped when the test ends.
expect_exit 0 "$PROGRAM" record daemon --interval 20ms -- sh -c "
  (setsid sh -c '$work; echo \$\$ > daemon.pid; exec sleep 60' &)
  until [ -s daemon.pid ]; do sleep 0.2; done"
expect_work daemon 1
expect_gone daemon.pid

# A daemon's child is told to stop too. One that won't is killed, and so is its own.
expect_exit 0 "$PROGRAM" record stubborn -- sh -c '
  (sh -c "trap \"\" TERM; sleep 60 & trap \"echo > told\" TERM; echo \$! > stubborn.pid; wait; wait" & wait) &
  until [ -s stubborn.pid ]; do sleep 0.05; done'
[ -e told ]
expect_gone stubborn.pid

# That took 5 s, but the test had ended, so no sample was missed.
expect_exit 1 "$PROGRAM" check stubborn
if grep Missed out; then exit 1; fi

expect_exit 1 "$PROGRAM" record failed -- sh -c 'exit 3'
expect_text err 'exited with 3'
expect_exit 1 "$PROGRAM" record killed -- sh -c 'kill -9 $$'
expect_text err 'killed by signal 9'
expect_exit 2 "$PROGRAM" record missing -- ./no-such-test
[ ! -e appetite-runs/runs/missing.json ]

# A name is taken while it's being recorded. An interrupted run is saved, but it can't pass or be
# accepted, even if the test exits with 0.
"$PROGRAM" record stopped -- sh -c 'trap "exit 0" TERM; sleep 60 & echo $! > sleep.pid; wait' 2> log &
recorder=$!
wait_for_file sleep.pid
expect_exit 2 "$PROGRAM" record stopped -- true
expect_text err 'being recorded already'
kill "$recorder"
expect_exit 1 wait "$recorder"
expect_gone sleep.pid
expect_exit 1 "$PROGRAM" check stopped
expect_text out 'ended early: it was interrupted'
expect_exit 2 "$PROGRAM" accept stopped --by Ada
