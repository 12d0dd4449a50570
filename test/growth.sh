#!/bin/sh
# Checks that a crowded run's work grows in step with its size, whatever the order of its terminals.
# With 4 times the terminals and slots, that's 4 times the work, where a square would be 16 times.
# It compares processor time on one core, so that a slow or busy machine doesn't matter.
set -eu

project=$(dirname "$0")/..
. "$project/test/crowded_inputs"
"$project/examples/generate.sh" 72 22 1
ring > ring.csv
export STET_CORES=1

# Prints the processor seconds that a run takes.
work() {
  ("$PROGRAM" "$@" > report; times) | awk -F'[ms ]' 'NR == 2 { print 60 * $1 + $2 }'
  grep -q '^Beam capacity ran out' report
}

# Takes the function that prints the terminals, how many there are, the slots, and other arguments.
expect_even_growth() {
  order=$1 count=$2 slots=$3 orbits=$4
  shift 4
  "$order" "$count" > few.csv
  "$order" $((4 * count)) > many.csv
  small=$(work "$orbits" few.csv --slots "$slots" "$@")
  large=$(work "$orbits" many.csv --slots $((4 * slots)) "$@")
  echo "$order $*: $small s, and $large s for 4 times the terminals and slots"
  awk "BEGIN { exit !($large < 8 * $small) }" || failed=1
}

failed=0
expect_even_growth west_to_east 10000 750 ring.csv --min-elevation 10 --duration 24h --step 1h
expect_even_growth east_to_west 10000 700 ring.csv --min-elevation 10 --duration 24h --step 1h
expect_even_growth south_to_north 25000 14 orbits.csv --min-elevation 10 --duration 10m
expect_even_growth scattered 30000 15 orbits.csv --min-elevation 0 --step 10m --duration 30m
exit $failed
