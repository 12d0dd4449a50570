#!/bin/sh
# Runs a full-sized constellation with too few slots, on real threads.
set -eu

"$(dirname "$0")/../examples/generate.sh" 72 22 8000

storm() {
  "$PROGRAM" orbits.csv terminals.csv --slots 64 --min-elevation 25 --duration 30m "$@"
}

# Prints the rows of one of the report's tables.
rows() {
  sed -n "/^$1\$/,/^\$/p" report | sed '1,2d; /^$/d'
}

expect_equal() {
  [ "$2" = "$3" ] || { echo "$1: expected '$3', but got '$2'"; exit 1; }
}

(export STET_CORES=4; storm) > report
(export STET_CORES=1; storm) > report_on_one_core
cmp report report_on_one_core

handovers=$(awk '$1 == "handovers" { print $2 }' report)
expect_equal "satellites, handovers in and out, and the highest peak" \
  "$(rows 'Handovers per satellite' |
    awk '{ arrived += $2; left += $3; if ($4 > peak) peak = $4 } END { print NR, arrived, left, peak }')" \
  "1584 $handovers $handovers 64"

expect_equal "dropped terminals" \
  "$(rows 'Dropped terminals' | awk 'END { print NR }')" \
  "$(awk '/^terminals dropped/ { print $3 }' report)"

# The replay of the terminal that fared worst has as many drops as the report gives it.
rows 'Dropped terminals' > dropped
read -r terminal drops _ < dropped
storm --replay "$terminal" > history
expect_equal "drops of $terminal" "$(awk '$2 ~ /^dropped/' history | awk 'END { print NR }')" "$drops"

# Windows that cover the whole day change nothing.
awk -F, 'NR == 1 { print "terminal,from,until"; next }
  { print $1 ",0:10,0:05"; print $1 ",0:05,0:10" }' terminals.csv > whole_day.csv
storm --demand whole_day.csv | cmp report -

# Thousands of terminals come and go, and the run is still the same on one core.
awk -F, 'NR == 1 { print "terminal,from,until"; next }
  { printf "%s,0:%02d,0:%02d:30\n", $1, NR % 29, NR % 23 }' terminals.csv > busy.csv
(export STET_CORES=4; storm --demand busy.csv) > report
(export STET_CORES=1; storm --demand busy.csv) | cmp report -
grep -q '^Beam capacity ran out' report

# So it is when they look ahead too.
(export STET_CORES=4; storm --demand busy.csv --min-stay 3m) > report
(export STET_CORES=1; storm --demand busy.csv --min-stay 3m) | cmp report -
grep -q '^Beam capacity ran out' report
