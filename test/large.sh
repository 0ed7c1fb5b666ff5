#!/bin/sh
# Runs large plans through the built program, $PROGRAM. It runs in an empty folder.
set -eu

# 501 levels and 12 seasons, with 30 scattered inflows each. The settled weights have thousands of
# digits, and the program checks them exactly before it prints anything.
awk 'BEGIN {
  print "capacity 500\nshortage limit 20%"
  seed = 1
  for (season = 1; season <= 12; season++) {
    printf "season %d\nirrigation 25\ninflows", season
    for (year = 1; year <= 30; year++) { seed = seed * 75 % 65537; printf " %d", seed % 251 }
    print ""
  }
  print "table greedy\nlevels 0-500 release 300"
  print "table stepped\nlevels 0-250 release 80\nlevels 251-500 release 125"
}' > dense.plan
"$PROGRAM" dense.plan > out
grep -qx 'Recommended: stepped' out

# A fair random walk spends the same time at each of its 1,001 levels, so its odds are known.
cat > walk.plan <<PLAN
capacity 1000
shortage limit 1/2002
season year
  inflows 0 2
  irrigation 0
table steady
  levels 0-1000 release 1
PLAN
"$PROGRAM" --exact walk.plan > out
grep -Eqx ' +year +1/2002 +0 +1/1001 +1/2002 +2001/2002 +1/2002' out
grep -qx 'Recommended: steady' out

# The largest capacity, amounts and prices. In each of 12 seasons, half of the 30 years fill the
# turbine with 10^18 units, and the rest bring nothing. All but the last unit earn 0.01.
awk 'BEGIN {
  print "capacity 5000\nshortage limit 50%"
  for (season = 1; season <= 12; season++) {
    print "season " season "\nirrigation 0\nneed 999999999999999999"
    print "price 0.01\nsurplus price 1000000000"
    for (pair = 1; pair <= 15; pair++) print "inflows 0 1000000000000000000"
  }
  print "table all\nlevels 0-5000 release 1000000000000000000"
}' > prices.plan
"$PROGRAM" prices.plan > out 2> err
grep -Eqx ' +1 +all +50.00% +60000005999999999.94 +6000000000000000000.00 +0.00 +kept' out

# At the largest capacity and amounts, a gain of one unit in 10^18 is told from a margin that's the
# same, and from one that's a hair less.
advice_with_margin() {
  cat > margin.plan <<PLAN
capacity 5000
shortage limit 0%
in use old
margin $1
season year
  inflows 1000000000000000000
  irrigation 0
  price 1000000000
table old
  levels 0-5000 release 999999999999999999
table new
  levels 0-5000 release 1000000000000000000
PLAN
  "$PROGRAM" margin.plan > out 2> err
  tail -n 1 out
}
[ "$(advice_with_margin 1/999999999999999999)" = "Recommended: old (a change isn't worth it)" ]
[ "$(advice_with_margin 1/1000000000000000000)" = "Recommended: new (in place of old)" ]

# The largest capacity is accepted, but with one season too many, 5,001 levels come to over 2^30.
awk 'BEGIN {
  print "capacity 5000\nshortage limit 0%"
  for (season = 1; season <= 214706; season++) printf "season %d\ninflows 1\nirrigation 0\n", season
  print "table t\nlevels 0-5000 release 0"
}' > seasons.plan
code=0
"$PROGRAM" seasons.plan > out 2> err || code=$?
[ "$code" = 1 ]
[ ! -s out ]
grep -qx 'release-odds: there are too many levels to work through; try a larger unit of water' err
