#!/bin/sh
# Translates and runs a sheet with the greatest number of rows. Every 1,000th is typed over.
set -e

awk 'BEGIN {
  print "Balance"
  print 0
  for (row = 3; row <= 1048576; row++) print (row % 1000 == 0 ? row : "=A" (row - 1) "+0.01")
}' > large.csv

"$PROGRAM" translate large.csv > large.loops
test "$(grep -c '^loop' large.loops)" = 1
test "$(grep -c '^    except' large.loops)" = 1048

"$PROGRAM" run large.loops > run.csv
"$PROGRAM" values large.csv > values.csv
cmp values.csv run.csv
test "$(tail -n 1 run.csv)" = 1048005.76

# A shortened program still gives the sheet's values.
"$PROGRAM" translate --places 1 large.csv | "$PROGRAM" run --places 1 - > run.csv
"$PROGRAM" values --places 1 large.csv | cmp - run.csv
test "$(tail -n 1 run.csv)" = 1048005.8
