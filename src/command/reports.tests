// The report's verdict and its figures.
import server/scenarios { CommandResult }
import ./tool { high, orbits, pass, pass_satellites, run_tool, terminals }

with scenarios

test "the report on a pass that was worked out by hand" {
  stdout = """
    Beam capacity ran out in 00:08:00
    satellites                3
    slots per satellite       1
    terminals                 3
    handovers                 1
    terminals dropped         3
      with no free slot       1
      with none in view       3
    availability         50.00%

    Hours
    hour      peak active  dropped  no free slot  availability
    00:00:00            3        3             1        50.00%

    Worst minutes
    minute    dropped  no free slot
    00:07:00        3             0
    00:00:00        2             1
    00:01:00        2             1

    Handovers per satellite
    satellite  in  out  peak slots
    A           0    1           1
    B           0    0           1
    C           1    0           1

    Dropped terminals
    terminal  drops  no free slot  none in view
    bob           2      00:02:00      00:01:00
    pole          1             -      00:08:00
    ann           1             -      00:01:00

    """

  expect run_tool(pass, "--step 1m --slots 1 --duration 8m --worst 3") == CommandResult { stdout }
}

test "with enough slots and coverage, capacity holds and nobody is dropped" {
  files = [orbits(pass_satellites), terminals("ann,0,0\nbob,0,0")]
  report = run_tool(files, "--step 1m --slots 2 --duration 7m").stdout
  expect report.starts_with("Beam capacity held")
  expect report.contains("handovers                  2\nterminals dropped          0\n")
  expect report.contains("Worst minutes\nnone\n") and report.ends_with("Dropped terminals\nnone\n")
}

test "capacity holds if terminals are only dropped with no satellite in view" {
  report = run_tool(pass, "--step 1m --slots 2 --duration 8m").stdout
  expect report.starts_with("Beam capacity held") and report.contains("with none in view       3\n")
}

test "capacity holds with no availability at all, if nobody ever sees a satellite" {
  report = run_tool([orbits(high), terminals("far,10,180\n")], "--slots 1").stdout
  expect report.starts_with("Beam capacity held")
    and report.contains("availability         0.00%\n")
}

test "without --demand, every terminal is active in every hour" {
  stdout = """
    Beam capacity held in 02:00:00
    satellites                1
    slots per satellite       2
    terminals                 3
    handovers                 0
    terminals dropped         1
      with no free slot       0
      with none in view       1
    availability         66.66%

    Hours
    hour      peak active  dropped  no free slot  availability
    00:00:00            3        1             0        66.66%
    01:00:00            3        1             0        66.66%

    Worst minutes
    minute    dropped  no free slot
    00:00:00        1             0

    Handovers per satellite
    satellite  in  out  peak slots
    high        0    0           2

    Dropped terminals
    terminal  drops  no free slot  none in view
    far           1             -      02:00:00

    """

  files = [orbits(high), terminals("near,10,0\nalso,10,1\nfar,10,180\n")]
  expect run_tool(files, "--slots 2 --duration 2h --step 20m --worst 1") == CommandResult { stdout }
}
