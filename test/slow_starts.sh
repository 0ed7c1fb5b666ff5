#!/bin/sh
# Finds the slow starts of large plans with the built program, $PROGRAM. It runs in an empty folder.
set -eu

# Slow starts at the largest capacity, with 12 seasons of 30 years. Each season gains 0 or 2 units,
# so 30 years gain at least 360 more often than not, but not 362.
awk 'BEGIN {
  print "capacity 5000\nshortage limit 0%"
  for (season = 1; season <= 12; season++) {
    print "season " season "\nirrigation 0"
    for (pair = 1; pair <= 15; pair++) print "inflows 0 2"
  }
  print "table hoard\nlevels 0-5000 release 0"
}' > slow.plan
"$PROGRAM" slow.plan > out 2> err
grep -qx 'Years of inflows: 30 in each season' out
grep -qx '  Slow to settle: from levels 0-4639, it will probably take over 30 years.' out

# With 52 seasons of 30 years, a chance of exactly one half that has to be counted in full. Only
# the first season has any water. Level 1 is emptied in its first year, and the other 29 then fill
# the reservoir exactly as often as not.
awk 'BEGIN {
  print "capacity 146\nshortage limit 100%"
  for (season = 1; season <= 52; season++) {
    print "season " season "\nirrigation 0"
    for (run = 1; run <= 5; run++) print "inflows " (season == 1 ? "0 2 4 6 8 10" : "0 0 0 0 0 0")
  }
  print "table hoard\nlevel 0 release 0\nlevel 1 release 11\nlevels 2-146 release 0"
}' > half.plan
"$PROGRAM" half.plan > out
grep -Eqx ' +1 +hoard +0% +0.00 +5.00 +kept' out
