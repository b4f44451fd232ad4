#!/bin/sh
# Ten thousand rows that each look up a table of 100 by 3 have to translate in under three seconds.
set -e

# Each key begins with $1. In the formula $2, @ stands for the row's own key.
translates_in_time() {
  awk -v prefix="$1" -v pattern="$2" 'BEGIN {
    print "Key,Rate,,From,Low,High"
    for (row = 2; row <= 10001; row++) {
      formula = pattern
      gsub("@", "A" row, formula)
      printf "%s%03d,\"=%s\"", prefix, row % 100, formula
      if (row <= 101) printf ",,%s%03d,%d,=E%d*2", prefix, row - 2, row, row
      print ""
    }
  }' > lookups.csv

  timeout 3 "$PROGRAM" translate lookups.csv > lookups.loops || {
    echo "$2 failed, or took too long"
    exit 1
  }

  test "$(grep -c '^loop' lookups.loops)" = 2
  test "$("$PROGRAM" run lookups.loops | tail -n 1 | cut -d , -f 2)" = 6
}

for prefix in '' 'Grade '; do
  translates_in_time "$prefix" 'VLOOKUP(@,$D$2:$F$101,3)'
  translates_in_time "$prefix" 'IFERROR(VLOOKUP(@,$D$2:$F$101,3,0),0)'
  translates_in_time "$prefix" 'INDEX($D$2:$F$101,MATCH(@,$D$2:$D$101),3)'
done
