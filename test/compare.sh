#!/bin/sh
# Records a real program at three speeds, and looks for a regression that its peaks hide.
set -eu

workload=$(dirname "$0")/workload.py
python=$(python3 -c 'import sys; print(sys.executable)')  # python3 itself may be a slow wrapper.

record() {
  name=$1
  shift
  "$PROGRAM" record "$name" --interval 50ms -- "$python" "$workload" "$@"
}

record good 1
record quick 1.5
record hungry 0.7 hungry
"$PROGRAM" accept good --by Ada

# A busy machine can stall the workload between two phases, so a regression has to last 0.5 s.
# It can stall the recorder for as long.
"$PROGRAM" check quick --sustain 10 --missed 10

code=0
"$PROGRAM" check hungry --sustain 10 > report || code=$?
cat report
[ "$code" = 1 ]
grep -q 'needs more than it used to in 3 stretches' report

# Each of them is the last third of the work.
for resource in memory threads descriptors; do
  grep -Eq "$resource from .*, [67][0-9]% to (9[0-9]|100)% of the work" report
done

# Once the test names its phases, the report says which one needs more. Python may take several
# times as long to start on a busy machine, which --stretch has to allow.
record named-good 1 named
record named-hungry 1.5 named hungry
"$PROGRAM" retire good
"$PROGRAM" accept named-good --by Ada
code=0
"$PROGRAM" check named-hungry --sustain 10 --stretch 20 > report || code=$?
cat report
[ "$code" = 1 ]
grep -q 'needs more than it used to in 3 stretches' report
for resource in memory threads descriptors; do
  grep -q "$resource from .* of the work, in phase \"soak\"\$" report
done
