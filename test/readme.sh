#!/bin/sh
# Runs README.md's example, and checks that it prints each line that README.md shows.
set -eu

project=$(dirname "$0")/..
"$project/examples/generate.sh" 72 22 5000
"$PROGRAM" orbits.csv terminals.csv --slots 64 --min-elevation 25 > report
"$PROGRAM" orbits.csv terminals.csv --slots 64 --min-elevation 25 --replay lagos-19 > history

sed -n '/^    Beam capacity/,/^    availability/s/^    //p' "$project/README.md" > shown
head -n 9 report | diff shown -

sed -n 's/^    \([0-9][0-9]:\)/\1/p' "$project/README.md" > shown
[ -s shown ] || { echo "README.md shows no replay"; exit 1; }
grep -Fx -f shown history | diff shown -
