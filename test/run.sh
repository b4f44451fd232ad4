#!/bin/sh
# Runs the built program on the example sheet.
set -e
examples=$(dirname "$0")/../examples

"$PROGRAM" values "$examples/pension.csv" > values.csv
grep -qx 'Yearly pension,30381.14' values.csv
