#!/bin/sh
# Gives the built program, $PROGRAM, far more than a manuscript holds: 60,000 lines, a test of
# 20,000 groups, and the largest sample size.
set -eu

awk 'BEGIN {
  for (i = 0; i < 20000; i++) {
    print "G" i ": n = 10000000000, M = 4.00, SD = 1.20, whole 1 to 7"
    print "t(9999999999) = 0.50, p = .617, mu = 4, group = G" i
    print "n = 40, 33.3%"
  }
  printf "F = 1.00, p = .50, groups = G0"
  for (i = 1; i < 20000; i++) printf " vs G%d", i
}' > in

code=0
"$PROGRAM" in > out || code=$?
test "$code" = 1
grep -qx 'For the editor: 100002 consistent, 20000 inconsistent, 0 unchecked' out

# Results with no statistic: 20,000 small trials, the most cases that Fisher's test takes, and a
# hundred million counts behind each of two percentages.
awk 'BEGIN {
  print "A: n = 60, M = 3.41, SD = 1.80\nB: n = 62, M = 4.02, SD = 1.96"
  for (i = 0; i < 10000; i++) {
    print "diff = -0.61, 95% CI -1.28 to 0.06, p = .075, groups = A vs B"
    print "RR = 0.56, 95% CI 0.31 to 1.03, p = .064, table = 12 48 / 22 40"
  }
  print "C: n = 50000, 1%\nD: n = 50000, 1%\nE: n = 50000, 50%\nF: n = 50000, 52%"
  print "OR = 1.10, 95% CI 0.95 to 1.25, p = .1, groups = C vs D"
  print "p = .5, groups = E vs F"
  print "G: n = 10000000000, 50%\nH: n = 10000000000, 50%"
  print "OR = 1.012345678912345, 95% CI 1.01 to 1.02, p = .5, groups = G vs H"
}' > in

code=0
"$PROGRAM" in > out || code=$?
test "$code" = 1
grep -qx 'For the editor: 60012 consistent, 1 inconsistent, 4 unchecked' out

# Standard errors: 20,000 groups of the largest size, and the longest, largest and smallest figures.
awk 'BEGIN {
  for (i = 0; i < 20000; i++) print "G" i ": n = 10000000000, M = 4.00, SE = 0.000012, whole 1 to 7"
  printf "F = 1.00, p = .50, groups = G0"
  for (i = 1; i < 20000; i++) printf " vs G%d", i
}' > in

"$PROGRAM" in > out
grep -qx 'For the editor: 40002 consistent, 0 inconsistent, 0 unchecked' out
test "$(grep -cF 'SE = 0.000012 (SD 1.200000)' out)" = 20000

awk 'BEGIN {
  for (i = 0; i < 4900; i++) nines = nines "9"
  print "A: n = 10000000000, M = 4, SE = " substr(nines, 1, 100) "." nines ", whole"
  print "B: n = 10000000000, M = 4, SE = 1e-5000"
  print "t = 0.00, p = 1.00, groups = A vs B"
  print "F = 0.00, p = 1.00, groups = A vs B"
  print "diff = 0, 50% CI -6.74e99 to 6.74e99, p = 1.00, groups = A vs B"
}' > in

"$PROGRAM" in > out
grep -qx 'For the editor: 9 consistent, 0 inconsistent, 2 unchecked' out

# Percentages: 20,000 groups with fifty million counts behind each, as many with 8,192 tables between
# them, and 2,000 tests that each have the most tables that are tried.
awk 'BEGIN {
  for (i = 0; i < 20000; i++) {
    print "G" i ": n = 10000000000, 0%"
    print "H" i ": n = " (i < 13 ? 300 : 100) ", 0%"
  }
  printf "chi2 = 200000000000001, groups = G0"
  for (i = 1; i < 20000; i++) printf " vs G%d", i
  printf "\nchi2 = 6674, groups = H0"
  for (i = 1; i < 20000; i++) printf " vs H%d", i
  print "\nA: n = 999, 10%\nB: n = 999, 11%\nC: n = 9999, 12%"
  for (i = 0; i < 2000; i++) print "p = .12, groups = A vs B vs C"
}' > in

code=0
"$PROGRAM" in > out || code=$?
test "$code" = 1
grep -qx 'For the editor: 42004 consistent, 1 inconsistent, 0 unchecked' out
