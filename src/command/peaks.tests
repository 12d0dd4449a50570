// The warning that a run missed the peak of demand.
import server/scenarios { CommandResult }
import ./tool { demand, high, orbits, run_tool, terminals }

with scenarios

test "a run that ends before the busy hours says that it missed them" {
  stdout = """
    Beam capacity held in 01:00:00
    Warning: the run missed the peak of demand, 3 active at 18:30:00
    satellites                 1
    slots per satellite        1
    terminals                  4
    handovers                  0
    terminals dropped          0
      with no free slot        0
      with none in view        0
    availability         100.00%

    Hours
    hour      peak active  dropped  no free slot  availability
    00:00:00            1        0             0       100.00%

    Worst minutes
    none

    Handovers per satellite
    satellite  in  out  peak slots
    high        0    0           1

    Dropped terminals
    none

    """

  files = [
    orbits(high),
    terminals("ship,10,0\noffice,10,0\nhome,10,0\nshop,10,0\n"),
    demand(
      "shop,21:00,22:00\noffice,08:00,17:00\nhome,17:00,23:00\nhome,18:00,20:00\nshop,18:30,19:00\n"
    ),
  ]

  expect run_tool(files, "--slots 1 --demand demand.csv") == CommandResult { stdout }
}

test "a run that steps over the peak says that it missed it, even if capacity ran out" {
  stdout = """
    Beam capacity ran out in 02:00:00
    Warning: the run missed the peak of demand, 2 active at 00:05:30
    satellites               1
    slots per satellite      0
    terminals                2
    handovers                0
    terminals dropped        1
      with no free slot      1
      with none in view      0
    availability         0.00%

    Hours
    hour      peak active  dropped  no free slot  availability
    00:00:00            1        1             1         0.00%
    01:00:00            0        0             0             -

    Worst minutes
    minute    dropped  no free slot
    00:00:00        1             1

    Handovers per satellite
    satellite  in  out  peak slots
    high        0    0           0

    Dropped terminals
    terminal  drops  no free slot  none in view
    night         1      01:00:00             -

    """

  files = [
    orbits(high),
    terminals("ann,10,0\nnight,10,0\n"),
    demand("ann,0:05:30,0:55\nnight,22:00,00:30\n"),
  ]

  result = run_tool(files, "--slots 0 --duration 2h --step 1h --demand demand.csv")
  expect result == CommandResult { stdout }
}

test "there's no warning if some step has as many active terminals as the peak" {
  stdout = """
    Beam capacity held in 01:00:00
    satellites                 1
    slots per satellite        2
    terminals                  3
    handovers                  0
    terminals dropped          0
      with no free slot        0
      with none in view        0
    availability         100.00%

    Hours
    hour      peak active  dropped  no free slot  availability
    00:00:00            2        0             0       100.00%

    Worst minutes
    none

    Handovers per satellite
    satellite  in  out  peak slots
    high        0    0           2

    Dropped terminals
    none

    """

  files = [
    orbits(high),
    terminals("ship,10,0\nearly,10,0\nlate,10,0\n"),
    demand("ship,00:00,12:00\nship,12:00,24:00\nearly,00:25,00:35\nlate,18:00,19:00\n"),
  ]

  expect run_tool(files, "--slots 2 --step 10m --demand demand.csv") == CommandResult { stdout }
}

test "a peak in the day's last second is missed by a run with long steps" {
  stdout = """
    Beam capacity ran out in 03:30:00
    Warning: the run missed the peak of demand, 3 active at 23:59:59
    satellites                1
    slots per satellite       1
    terminals                 3
    handovers                 0
    terminals dropped         1
      with no free slot       1
      with none in view       0
    availability         51.21%

    Hours
    hour      peak active  dropped  no free slot  availability
    00:00:00            2        1             1        50.00%
    01:00:00            2        1             1        50.00%
    03:00:00            1        0             0       100.00%

    Worst minutes
    minute    dropped  no free slot
    00:00:00        1             1
    01:40:00        1             1

    Handovers per satellite
    satellite  in  out  peak slots
    high        0    0           1

    Dropped terminals
    terminal  drops  no free slot  none in view
    night         1      03:20:00             -

    """

  files = [
    orbits(high),
    terminals("ship,10,0\nnight,10,0\nblip,10,0\n"),
    demand("night,23:00,02:00\nblip,23:59:59,00:00\n"),
  ]

  result = run_tool(files, "--slots 1 --duration 210m --step 100m --demand demand.csv")
  expect result == CommandResult { stdout }
}
