# Functions that print inputs for crowded runs. Scripts read this file with `.`.

# Twelve satellites over the equator.
ring() {
  awk 'BEGIN { print "name,altitude_km,inclination_deg,node_deg,phase_deg"
    for (n = 0; n < 12; n++) print "sat-" n ",8062,0,0," 30 * n }'
}

# Each of these takes the number of terminals.
west_to_east() {
  awk -v N="$1" 'BEGIN { print "name,latitude_deg,longitude_deg"
    for (n = 0; n < N; n++) print "t-" n "," (n * 37 % 81 - 40) "," (n * 360 / N - 180) }'
}

scattered() {
  awk -v N="$1" 'function r() { x = x * 16807 % 2147483647; return x / 2147483647 }
    BEGIN { x = 1; print "name,latitude_deg,longitude_deg"
      for (n = 0; n < N; n++) { lat = 110 * r() - 55; print "t-" n "," lat "," 360 * r() - 180 } }'
}

east_to_west() {
  west_to_east "$1" | sort_rows 3,3gr
}

south_to_north() {
  scattered "$1" | sort_rows 2,2g
}

# Sorts the CSV on standard input by this key, and keeps its header first.
sort_rows() {
  read -r header
  echo "$header"
  LC_ALL=C sort -t, -k"$1"
}
