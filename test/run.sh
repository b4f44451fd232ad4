#!/bin/sh
# Runs the built program on the example sheet.
set -e
examples=$(dirname "$0")/../examples

# This figure was worked out separately, with Python's decimal module.
"$PROGRAM" values "$examples/pension.csv" > values.csv
grep -qx 'Yearly pension,30381.14' values.csv

"$PROGRAM" translate "$examples/pension.csv" > pension.loops
diff "$examples/pension.loops" pension.loops
"$PROGRAM" run pension.loops > run.csv
diff values.csv run.csv

# The program and the sheet still agree when the same input is changed in both.
sed 's/^Salary growth,3%/Salary growth,4%/' "$examples/pension.csv" | "$PROGRAM" values - > raised.csv
sed 's/B2 = 0.03/B2 = 0.04/' pension.loops | "$PROGRAM" run - > run.csv
diff raised.csv run.csv
if cmp -s values.csv raised.csv; then
  echo "changing an input changed nothing"
  exit 1
fi
