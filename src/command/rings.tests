// Terminals that need each other's slots.
import server/scenarios { CommandResult }
import ./tool { orbits, run_tool, terminals }

with scenarios

// E starts over ann and moves east, and W starts over bob and moves west. Five minutes later they
// have changed places, so each terminal needs the other's slot.
const crossing_satellites = "E,550,0,0,0\nW,550,180,20,0\n"
const crossing_terminals = "ann,0,0\nbob,0,20\n"
const crossing_options = "--step 5m --duration 6m"

test "a drop that lasts no time counts in every part of the report" {
  stdout = """
    Beam capacity ran out in 00:06:00
    satellites                 2
    slots per satellite        1
    terminals                  2
    handovers                  1
    terminals dropped          1
      with no free slot        1
      with none in view        0
    availability         100.00%

    Hours
    hour      peak active  dropped  no free slot  availability
    00:00:00            2        1             1       100.00%

    Worst minutes
    minute    dropped  no free slot
    00:05:00        1             1

    Handovers per satellite
    satellite  in  out  peak slots
    E           1    0           1
    W           0    1           1

    Dropped terminals
    terminal  drops  no free slot  none in view
    ann           1      00:00:00             -

    """

  files = [orbits(crossing_satellites), terminals(crossing_terminals)]
  expect run_tool(files, "{crossing_options} --slots 1") == CommandResult { stdout }
}

test "a slot goes to a terminal that was waiting, and not to one that lost its own in that step" {
  files = [orbits(crossing_satellites), terminals("{crossing_terminals}cat,0,0\n")]
  expect run_tool(files, "{crossing_options} --slots 1 --replay cat").stdout
    .contains("00:05:00  connected to W")
  expect run_tool(files, "{crossing_options} --slots 1 --replay ann").stdout
    .ends_with("00:05:00  dropped from E: no free slot\n00:06:00  end of the run\n")
}

test "when two full satellites change places, only one terminal is dropped" {
  files = [
    orbits(crossing_satellites),
    terminals("a1,0,0\na2,0,0\na3,0,0\nb1,0,20\nb2,0,20\nb3,0,20\n"),
  ]

  report = run_tool(files, "{crossing_options} --slots 3").stdout
  expect report.contains("handovers                  5\nterminals dropped          1\n")
}

test "when three full satellites change places, only the first terminal is dropped" {
  stdout = """
    Beam capacity ran out in 00:35:00
    satellites                 3
    slots per satellite        1
    terminals                  3
    handovers                  2
    terminals dropped          1
      with no free slot        1
      with none in view        0
    availability         100.00%

    Hours
    hour      peak active  dropped  no free slot  availability
    00:00:00            3        1             1       100.00%

    Worst minutes
    minute    dropped  no free slot
    00:34:00        1             1

    Handovers per satellite
    satellite  in  out  peak slots
    x           1    0           1
    y           1    1           1
    z           0    1           1

    Dropped terminals
    terminal  drops  no free slot  none in view
    ann           1      00:00:00             -

    """

  files = [
    orbits("x,550,0,0,0\ny,550,0,0,120\nz,550,0,0,-120\n"),
    terminals("ann,0,0\nbob,0,120\ncat,0,-120\n"),
  ]

  result = run_tool(files, "--slots 1 --duration 35m --step 34m")
  expect result == CommandResult { stdout }
}

test "a terminal waits for a later one's handover, and gets its slot before one that was dropped" {
  stdout = """
    Beam capacity ran out in 00:07:00
    satellites                3
    slots per satellite       1
    terminals                 3
    handovers                 2
    terminals dropped         1
      with no free slot       1
      with none in view       0
    availability         66.66%

    Hours
    hour      peak active  dropped  no free slot  availability
    00:00:00            3        1             1        66.66%

    Worst minutes
    minute    dropped  no free slot
    00:00:00        1             1
    00:06:00        1             1

    Handovers per satellite
    satellite  in  out  peak slots
    a           1    1           1
    b           0    1           1
    c           1    0           1

    Dropped terminals
    terminal  drops  no free slot  none in view
    cat           1      00:07:00             -

    """

  files = [
    orbits("a,550,0,0,0\nb,550,0,0,20\nc,550,0,0,-20\n"),
    terminals("bob,0,20\nann,0,0\ncat,0,20\n"),
  ]

  result = run_tool(files, "--slots 1 --duration 7m --step 6m")
  expect result == CommandResult { stdout }
}
