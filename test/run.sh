#!/bin/sh
# Runs the built program, $PROGRAM, on more and larger storms than the other tests have time for.
set -eu

"$PROGRAM" sweep 300
"$PROGRAM" sweep 100 --nodes 5 --loss 50 --repeat 30 --late 20 --faults 100
"$PROGRAM" sweep 300 --nodes 2 --loss 70 --delay 300ms --faults 60
"$PROGRAM" sweep 100 --takes 4 --delay 1m
"$PROGRAM" sweep 100 --takes 10 --repeat 100 --loss 30 --late 20 --faults 60
"$PROGRAM" sweep 20 --nodes 30 --repeat 100 --loss 0
"$PROGRAM" sweep 60 --nodes 3 --copies 2 --retire 4 --takes 20 --late 10 --faults 30
"$PROGRAM" sweep 100 --nodes 4 --copies 4 --retire 10 --loss 40 --late 20
"$PROGRAM" sweep 1000 --nodes 1 --retire 20 --takes 10 --duration 10s --late 30 --faults 100
"$PROGRAM" run --takes 50000 --narrators 40 --duration 10m --faults 100 > out
test "$(grep -o 'has 50,000 takes' out | wc -l)" -eq 3

# A run that no machine has the memory for stops as README.md says.
code=0
"$PROGRAM" run --takes 1000000000000000 2> out || code=$?
test "$code" -eq 102
grep -q 'out of memory' out

# A node may be wiped any number of times, before the takes are saved and after.
awk 'BEGIN {
  for (i = 1; i <= 20000; i++) print "wipe n2\nupload ann/ch1/take" i
  print "wait 1m"
  for (i = 1; i <= 20000; i++) print "wipe n3"
}' > story
"$PROGRAM" play story > out
grep -qx 'faults    0 crashed, 0 cut off, 40000 destroyed' out
grep -qx 'disks     n1 has 20,000 takes, n2 has 20,000 takes, n3 has 20,000 takes' out

# uploads N: cy uploads that many takes.
uploads() { seq "$1" | sed 's|^|upload cy/ch2/take|'; }

# expect_stuck NODES N: with one copy too few, a story of N uploads ends within a simulated minute.
expect_stuck() {
  { echo 'crash n1'; uploads "$(echo "$2" | tr -d ,)"; } > story
  "$PROGRAM" play story --nodes "$1" --copies "$1" > out
  grep -qxE 'time      [1-5]?[0-9]\.[0-9]+s simulated' out
  test "$(tail -n 2 out)" = "audit     no rule was broken
waiting   $2 requests had no answer"
}

expect_stuck 200 900
expect_stuck 50 50,000

# But it goes on while a node catches up, though that brings no answer for over a minute.
{ uploads 400000; printf 'wait 2m\nadd\n'; } > story
"$PROGRAM" play story --nodes 1 > out
grep -qx 'disks     n1 has 400,000 takes, n2 has 400,000 takes' out
grep -qx 'chain     n1 > n2, after 2 changes' out
