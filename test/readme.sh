#!/bin/sh
# Runs README.md's examples, and checks that they print each line that README.md shows.
set -eu

project=$(dirname "$0")/..
"$project/examples/generate.sh" 72 22 5000

example() {
  "$PROGRAM" orbits.csv terminals.csv --min-elevation 25 "$@"
}

# Prints the indented lines of one of README.md's sections, without the indent.
section() {
  sed -n "/^##* $1\$/,/^#/s/^    //p" "$project/README.md"
}

# Checks that a file has the lines in the file shown, in that order.
expect_shown_in() {
  [ -s shown ] || { echo "README.md shows nothing of the $1"; exit 1; }
  grep -Fx -f shown "$1" | diff shown -
}

example --slots 64 > report
section 'A first run' | sed -n '/^Beam capacity/,/^availability/p' > shown
head -n 9 report | diff shown -

example --slots 64 --replay lagos-19 > history
section "One terminal's history" | grep '^[0-9][0-9]:' > shown
expect_shown_in history

example --slots 50 --duration 24h --demand demand.csv > day
section 'A day with busy hours' | sed '1d; /^…$/d' > shown
expect_shown_in day

example --slots 50 --demand demand.csv > report
section 'A run that misses the peak' | sed 1d > shown
head -n 2 report | diff shown -

example --slots 64 --min-stay 3m > report
section 'Looking ahead' | sed 1d > shown
head -n 9 report | diff shown -

expect_to_hold_from() {
  example --step "$2" --slots "$(($1 - 1))" > too_few
  example --step "$2" --slots "$1" > enough
  grep -q '^Beam capacity ran out' too_few && grep -q '^Beam capacity held' enough &&
    grep -qF "at \`--step $2\`" "$project/README.md" && grep -qF "with $1 " "$project/README.md" ||
    { echo "README.md should say where capacity begins to hold at --step $2"; exit 1; }
}

expect_to_hold_from 98 10s
expect_to_hold_from 65 2m

# The other figures in the cautions.
expect_said() {
  grep -qF -- "$1" "$project/README.md" || { echo "README.md should say: $1"; exit 1; }
}

expect_verdict() {
  verdict=$1
  shift
  example "$@" > report
  grep -q "^Beam capacity $verdict" report || { echo "$*: expected '$verdict'"; exit 1; }
}

expect_said 'holds with 87 and 91 slots, runs out with 92 and 99, and holds with 100'
for slots in 87 91 100; do expect_verdict held --slots $slots --step 1m --min-stay 2m; done
for slots in 92 99; do expect_verdict 'ran out' --slots $slots --step 1m --min-stay 2m; done

expect_said 'With `--min-stay 5m`'
example --slots 64 > report
example --slots 64 --min-stay 5m | cmp report -

expect_said 'Reversed, they run out with 113 slots, though as given they hold with 98'
awk 'NR == 1 { print; next } { rows[NR] = $0 } END { for (n = NR; n > 1; n--) print rows[n] }' \
  terminals.csv > reversed.csv
mv reversed.csv terminals.csv
expect_verdict 'ran out' --slots 113
