#!/bin/sh
# Checks that three full-sized, crowded runs finish in time, with exactly the right reports. The
# gate doesn't run this, since it needs the machine to itself. After `stet build`, run it in tmp/:
#
#     PROGRAM=./main ../slow/crowded.sh
set -eu

project=$(dirname "$0")/..
. "$project/test/crowded_inputs"
"$project/examples/generate.sh" 72 22 1
ring > ring.csv

# Takes a limit in seconds, the handovers and dropped terminals, a checksum, and the arguments.
expect_report() {
  seconds=$1 expected="$2, $3"
  shift 3
  timeout "$seconds" "$PROGRAM" "$@" > report || { echo "$*: no report in $seconds s"; exit 1; }
  found="$(awk '/^handovers / { print $2 } /^terminals dropped/ { print $3 }' report | paste -sd' ')"
  found="$found, $(cksum < report)"
  [ "$found" = "$expected" ] || { echo "$*: expected '$expected', but got '$found'"; exit 1; }
}

west_to_east 40000 > terminals.csv
expect_report 5 '816786 7090' '2466155520 314623' \
  ring.csv terminals.csv --slots 3000 --min-elevation 10 --duration 24h --step 1h

south_to_north 100000 > terminals.csv
expect_report 45 '2588476 57638' '3417377883 2590808' \
  orbits.csv terminals.csv --slots 56 --min-elevation 10

scattered 200000 > terminals.csv
expect_report 45 '1573725 50962' '3010411506 2297123' \
  orbits.csv terminals.csv --slots 100 --min-elevation 0 --step 10m --duration 2h
