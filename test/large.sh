#!/bin/sh
# Gives the built program, $PROGRAM, far more than a manuscript holds: 60,000 lines, a test of
# 20,000 groups, and the largest sample size.
set -eu

awk 'BEGIN {
  for (i = 0; i < 20000; i++) {
    print "G" i ": n = 10000000000, M = 4.00, SD = 1.20, whole 1 to 7"
    print "t(9999999999) = 0.50, p = .617, mu = 4, group = G" i
    print "n = 40, 33.3%"
  }
  printf "F = 1.00, p = .50, groups = G0"
  for (i = 1; i < 20000; i++) printf " vs G%d", i
}' > in

code=0
"$PROGRAM" in > out || code=$?
test "$code" = 1
grep -qx 'For the editor: 100002 consistent, 20000 inconsistent, 0 unchecked' out
