# Reviews

## 2027-01-07, of bf41ffb
One bug, which is about speed. No report or replay was found to be wrong.

### Bug: a crowded run takes minutes if the terminals are sorted by longitude
The input is 12 satellites in a ring over the equator, and 40,000 terminals listed from west to east, with slots for 90% of them:

    awk 'BEGIN { print "name,altitude_km,inclination_deg,node_deg,phase_deg"
      for (n = 0; n < 12; n++) print "sat-" n ",8062,0,0," 30 * n }' > orbits.csv

    terminals() {
      awk -v N=$1 -v stride=$2 'BEGIN { print "name,latitude_deg,longitude_deg"
        for (i = 0; i < N; i++) { n = i * stride % N
          print "t-" n "," (n * 37 % 81 - 40) "," (n * 360 / N - 180) } }'
    }
    terminals 40000 1 > sorted.csv
    terminals 40000 7919 > mixed.csv  # The same rows, in another order.

    tmp/main orbits.csv sorted.csv --slots 3000 --min-elevation 10 --duration 24h --step 1h

**Right:** a report in a few seconds. There are only 24 steps, and mixed.csv takes 1 s. The file's order decides who goes first, so the two runs differ, but they're of a like size: 816,786 handovers against 647,478. A planner could well have a file that's sorted by place, and too few slots is the case that the program is for.

**Seen:** 158 s, with nothing printed until the end. Twice the terminals and slots take four times as long. Each of these is 24 hours:

| Terminals | `--slots` | `--step` | Sorted | Mixed |
|-|-|-|-|-|
| 10,000 | 750 | 1h | 8.5 s | |
| 20,000 | 1500 | 1h | 35 s | |
| 40,000 | 3000 | 1h | **158 s** | 1.0 s |
| 80,000 | 6000 | 10m | **203 s** | 5.5 s |
| 40,000 | 3000 | 1m | 18 s | |
| 40,000 | 3400 | 1h | 1.0 s | |

So 60 times fewer steps take 9 times longer. With 80,000 terminals at random places, sorted by longitude either way, `--slots 5600 --step 1h` was stopped after 120 s. The times are from 4 cores, with up to three runs at once.

### For the owner to decide
These follow the written rules, or nearly, but could mislead a planner.
- **"Beam capacity held" can head a run in which nobody was served.** One terminal at latitude 80, under README.md's constellation, gives "held" and an availability of 0.00%. Only "no free slot" counts against capacity.
- **"Ran out" can head a run with enough slots.** Take terminals at longitudes 0 and 180 on the equator, a satellite over each (550 km, inclination 0), and `--slots 1 --min-elevation 25 --step 51m --duration 52m`. They can't swap, so one is dropped for 00:00:00, and the report says "ran out" with 100.00%.
- **A long step can miss all the demand, and the report doesn't warn.** A terminal with the window 0:05 to 0:55, at `--step 1h --slots 0`, gives "held". README.md does warn of long steps.
- **Rounding can decide a tie, in place of the file's order.** From latitude 0 and longitude 0, the satellites `y,550,53,180,175` and `x,550,53,0,-5` are mirror images, equally high and both rising. The terminal takes x, whichever is listed first. So it does if y is x's own orbit, written with phase 355. Rows with the same numbers do go by the file's order.
- **The slightest drift counts as rising.** With `over,35786,0,0,1` and `low,35786,0,0,-70`, both all but stationary, and `--min-elevation 5`, that terminal takes the one at 11.5° over the one overhead, and keeps it all day.
- **Two names that differ only by an invisible direction mark look the same in the report,** and copying either into `--replay` gives the history of the one without the mark.

### What was tried
- 3,000 random worlds against a separate model in Python, written for this review with its own geometry. Every figure of each report and three replays of each agreed. They had up to 19 satellites and 40 terminals, 0 to 5 slots, steps from 1s to 25h, windows that end on or beside a step, `--min-stay`, repeated orbits, and over 900 rings of terminals that needed each other's slots.
- The edges of the options, including `--min-stay` at and beyond both limits, and a run of 300,000,000 hours.
- CSV with a byte order mark, CR LF or bare CR, stray quotes, short and long rows, a repeated header, NaN, bad UTF-8, odd names and odd times. Also a pipe, a folder or the wrong file as input, and a full or closed output. Each was read rightly, or failed with a message.
- A crowded run on 1, 2 and 4 cores, which gave the same bytes, and up to 80,000 terminals under 12 to 1,584 satellites.
- README.md's three reports, whose handovers, dropped terminals and availability are right, as are its 98 and 65 slots. Its day of "about five seconds" took 15 s here, twice.

## 2027-01-07, second review, of eea9d7e
The code is as it was in the first review. No report or replay was found to be wrong. One bug, which may be the same as the one above. It also happens with a sorted file at the default step, and with an unsorted one at a long step.

The commands here use the files from `examples/generate.sh 72 22 5000`.

### Bug: a crowded run takes minutes at the default step, and in random order too
The input is README.md's constellation, with terminals at random places between 55° south and 55° north:

    world() {
      awk -v N=$1 'function r() { x = x * 16807 % 2147483647; return x / 2147483647 }
        BEGIN { x = 1; print "name,latitude_deg,longitude_deg"
          for (n = 0; n < N; n++) { lat = 110 * r() - 55; print "t-" n "," lat "," 360 * r() - 180 } }'
    }
    world 100000 > random.csv
    (head -1 random.csv; tail -n +2 random.csv | sort -t, -k2,2g) > sorted.csv  # South to north.

    tmp/main orbits.csv sorted.csv --slots 56 --min-elevation 10

**Right:** a report in well under a minute. It's the default hour at the default step, and random.csv takes 14 s, with half as many handovers. sorted.csv itself takes 22 s for as many handovers at `--min-elevation 25`, and 4 s with `--slots 112`.

**Seen:** 236 s. Twice the terminals and slots take about four times as long:

| Terminals | `--slots` | Sorted | Random |
|-|-|-|-|
| 25,000 | 14 | 16 s | 2.9 s |
| 50,000 | 28 | 64 s | 6.7 s |
| 100,000 | 56 | **236 s** | 14 s |

Random order grows in much the same way with `--min-elevation 0 --step 10m --duration 2h`, which is only 12 steps. It takes 9 s for 50,000 terminals and 25 slots, 30 s for 100,000 and 50, and **96 s** for 200,000 and 100, against 8 s if those have 200 slots. So try a cure on this case as well as the sorted ones. The times are from 4 cores, one run at a time.

### For the owner to decide
None of these breaks a written rule, but each could mislead a planner. They're with `--min-elevation 25`, on terminals.csv.
- **More slots can turn "held" into "ran out".** With `--step 1m --min-stay 2m`, capacity holds with 87 to 91 slots, runs out with 92 to 99, and holds again with 100. So a planner who finds the least number that holds, and adds a margin, can end up with one that doesn't. README.md doesn't warn of it.
- **The order of the terminals' rows changes the slots that are needed.** README.md's first example first holds with 98 slots, but with 114 if the rows are reversed. With 64 slots, 740 terminals are then dropped in place of 518. That's more than the effect that README.md puts down to `--min-stay 3m`, which is 616 in place of 518.
- **A second `--demand` replaces the first, without a word.** Split demand.csv into offices and homes, and give README.md's day `--demand offices.csv --demand homes.csv`. The offices are then active all day, and 2,067 terminals are dropped in place of 358.
- **A demand file that's cut short at the end of a row looks like more demand.** With its first 3,000 rows, that day drops 1,100 terminals. As in the last case, the report doesn't say how many terminals had no windows.
- **`--demand` without `--duration` only simulates midnight to 01:00.** README.md's day then says "held in 01:00:00" and 100.00%, with no warning that the busy hours were left out.
- **A `--min-stay` that's longer than any pass does nothing, and the report doesn't say so.** In the first example, 4m gives 85,684 handovers, but 5m, 10m and 1h give the very same report as no option, with 99,909.

### What was tried
- Full-sized runs against a new model in Python, with its own geometry. Every figure of the report agreed for README.md's first example, for 87 and 99 slots in the first case above, and for 5,400 crowded terminals sorted by latitude.
- 2,000 random worlds against that model, with three replays of each, and all agreed. 200 had up to 300 satellites and 1,500 terminals, with rings of up to 201 terminals. The rest tried the geometry and its shortcut: altitudes from 1 m to 1,000,000 km, minimum elevations from 0 to 90, terminals at the poles, on the date line and centimeters from the edge of a satellite's reach, and steps of up to a week.
- Time and memory with a million terminals (30 s and 550 MB for 12 steps), 20,000 at one spot, 5,000 that never see a satellite, 3.6 million rows of demand, and a run of a year. README.md's day took 5.5 s, as it says.
- Times, numbers and names as people write them, such as `1.5m`, `3M`, `"35,786"`, a terminal called `none` or `-x`, a line break in a name, and a spreadsheet's empty columns. Each was read rightly, or refused.
- Files cut short in the middle of a time, reached through links, replaced during a run, or with every window given twice, and a report piped back in. Each gave the right report, or was refused.
