#!/bin/sh
# README.md's opening example has to run as it's shown.
set -e
readme=$(dirname "$0")/../README.md

# Prints the first fenced block in the language $1.
block() {
  awk -v language="$1" 'inside && $0 == "```" { exit } inside; $0 == "```" language { inside = 1 }' "$readme"
}

mkdir out
ln -s "$PROGRAM" out/unsheet
block sh | sh -e > printed.loops
test -s printed.loops
block text | diff - printed.loops
