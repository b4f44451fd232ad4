#!/bin/sh
# A sheet of 480 rows with a power in every row has to translate in under two seconds.
set -e

# Each row raises the base to an exponent that counts up from the first.
translates_in_time() {
  awk -v base="$1" -v first="$2" 'BEGIN {
    print "Days,Growth"
    for (row = 2; row <= 481; row++) printf "%.1f,=%s^A%d\n", first + row - 2, base, row
  }' > powers.csv

  timeout 2 "$PROGRAM" translate powers.csv > powers.loops || {
    echo "$1 to the power $2 and on failed, or took too long"
    exit 1
  }

  test "$(grep -c '^loop' powers.loops)" = 1
}

for base in '(1+5%/365)' '(-1-5%/365)' 9999999999999.999999999999999999 1E-18; do
  for first in 1 0.5 36121 36120.5 -36600 -36599.5; do
    translates_in_time "$base" "$first"
  done
done
