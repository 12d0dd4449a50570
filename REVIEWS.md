# Reviews

## 2027-01-07, of bf41ffb
One bug, which is about speed. No report or replay was found to be wrong.

### Bug: a crowded run takes minutes if the terminals are sorted by longitude
The input is 12 satellites in a ring over the equator, and 40,000 terminals listed from west to east, with slots for 90% of them:

    awk 'BEGIN { print "name,altitude_km,inclination_deg,node_deg,phase_deg"
      for (n = 0; n < 12; n++) print "sat-" n ",8062,0,0," 30 * n }' > orbits.csv

    terminals() {
      awk -v N=$1 -v stride=$2 'BEGIN { print "name,latitude_deg,longitude_deg"
        for (i = 0; i < N; i++) { n = i * stride % N
          print "t-" n "," (n * 37 % 81 - 40) "," (n * 360 / N - 180) } }'
    }
    terminals 40000 1 > sorted.csv
    terminals 40000 7919 > mixed.csv  # The same rows, in another order.

    tmp/main orbits.csv sorted.csv --slots 3000 --min-elevation 10 --duration 24h --step 1h

**Right:** a report in a few seconds. There are only 24 steps, and mixed.csv takes 1 s. The file's order decides who goes first, so the two runs differ, but they're of a like size: 816,786 handovers against 647,478. A planner could well have a file that's sorted by place, and too few slots is the case that the program is for.

**Seen:** 158 s, with nothing printed until the end. Twice the terminals and slots take four times as long. Each of these is 24 hours:

| Terminals | `--slots` | `--step` | Sorted | Mixed |
|-|-|-|-|-|
| 10,000 | 750 | 1h | 8.5 s | |
| 20,000 | 1500 | 1h | 35 s | |
| 40,000 | 3000 | 1h | **158 s** | 1.0 s |
| 80,000 | 6000 | 10m | **203 s** | 5.5 s |
| 40,000 | 3000 | 1m | 18 s | |
| 40,000 | 3400 | 1h | 1.0 s | |

So 60 times fewer steps take 9 times longer. With 80,000 terminals at random places, sorted by longitude either way, `--slots 5600 --step 1h` was stopped after 120 s. The times are from 4 cores, with up to three runs at once.

### For the owner to decide
These follow the written rules, or nearly, but could mislead a planner.
- **"Beam capacity held" can head a run in which nobody was served.** One terminal at latitude 80, under README.md's constellation, gives "held" and an availability of 0.00%. Only "no free slot" counts against capacity.
- **"Ran out" can head a run with enough slots.** Take terminals at longitudes 0 and 180 on the equator, a satellite over each (550 km, inclination 0), and `--slots 1 --min-elevation 25 --step 51m --duration 52m`. They can't swap, so one is dropped for 00:00:00, and the report says "ran out" with 100.00%.
- **A long step can miss all the demand, and the report doesn't warn.** A terminal with the window 0:05 to 0:55, at `--step 1h --slots 0`, gives "held". README.md does warn of long steps.
- **Rounding can decide a tie, in place of the file's order.** From latitude 0 and longitude 0, the satellites `y,550,53,180,175` and `x,550,53,0,-5` are mirror images, equally high and both rising. The terminal takes x, whichever is listed first. So it does if y is x's own orbit, written with phase 355. Rows with the same numbers do go by the file's order.
- **The slightest drift counts as rising.** With `over,35786,0,0,1` and `low,35786,0,0,-70`, both all but stationary, and `--min-elevation 5`, that terminal takes the one at 11.5° over the one overhead, and keeps it all day.
- **Two names that differ only by an invisible direction mark look the same in the report,** and copying either into `--replay` gives the history of the one without the mark.

### What was tried
- 3,000 random worlds against a separate model in Python, written for this review with its own geometry. Every figure of each report and three replays of each agreed. They had up to 19 satellites and 40 terminals, 0 to 5 slots, steps from 1s to 25h, windows that end on or beside a step, `--min-stay`, repeated orbits, and over 900 rings of terminals that needed each other's slots.
- The edges of the options, including `--min-stay` at and beyond both limits, and a run of 300,000,000 hours.
- CSV with a byte order mark, CR LF or bare CR, stray quotes, short and long rows, a repeated header, NaN, bad UTF-8, odd names and odd times. Also a pipe, a folder or the wrong file as input, and a full or closed output. Each was read rightly, or failed with a message.
- A crowded run on 1, 2 and 4 cores, which gave the same bytes, and up to 80,000 terminals under 12 to 1,584 satellites.
- README.md's three reports, whose handovers, dropped terminals and availability are right, as are its 98 and 65 slots. Its day of "about five seconds" took 15 s here, twice.
