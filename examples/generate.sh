#!/bin/sh
# generate.sh PLANES SATELLITES_PER_PLANE TERMINALS
#
# Writes orbits.csv, terminals.csv and demand.csv in the current folder: an evenly spaced
# constellation at 550 km and 53°, terminals in discs around eight cities, and a day of demand that
# peaks in the evening.
set -eu

awk -v planes="$1" -v per_plane="$2" 'BEGIN {
  print "name,altitude_km,inclination_deg,node_deg,phase_deg"
  for (plane = 0; plane < planes; plane++)
    for (place = 0; place < per_plane; place++) {
      phase = 360 * (place / per_plane + plane * 17 / (planes * per_plane)) % 360
      printf "sat-%d-%d,550,53,%.3f,%.3f\n", plane + 1, place + 1, 360 * plane / planes, phase
    }
}' > orbits.csv

awk -v terminals="$3" 'BEGIN {
  cities = split("london chicago lagos delhi tokyo sydney lima nairobi", name)
  split("51.5 41.9 6.5 28.6 35.7 -33.9 -12 -1.3", latitude)
  split("-0.1 -87.6 3.4 77.2 139.7 151.2 -77 36.8", longitude)
  print "name,latitude_deg,longitude_deg"
  for (n = 0; n < terminals; n++) {
    # Turning by the golden angle spreads the terminals evenly over a disc.
    city = n % cities + 1
    number = int(n / cities) + 1
    radius = 5 * sqrt(n / terminals)
    angle = 2.39996 * number
    printf "%s-%d,%.3f,%.3f\n", name[city], number,
      latitude[city] + radius * sin(angle), longitude[city] + radius * cos(angle)
  }
}' > terminals.csv

# A quarter of each city's terminals are offices, and the rest are homes.
awk -F, '
function window(from, until) {
  printf "%s,%d:%02d,%d:%02d\n", $1, from / 60, from % 60, until / 60 % 24, until % 60
}

NR == 1 { print "terminal,from,until"; next }

{
  split($1, name, "-")
  number = name[2]
  if (number % 4 == 0) {
    window(8 * 60 + number % 61, 16 * 60 + number % 119)
  } else {
    if (number % 4 == 1) window(6 * 60 + number % 59, 8 * 60 + number % 31)
    window(17 * 60 + number * 7 % 181, 22 * 60 + number * 11 % 179)
  }
}' terminals.csv > demand.csv
