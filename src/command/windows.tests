// Terminals that come and go, with --demand.
import server/scenarios { CommandResult }
import ./tool { demand, high, orbits, pass, run_tool, terminals }

with scenarios

test "an office and a home share a slot, and an hour with nobody active has no availability" {
  stdout = """
    Beam capacity held in 03:00:00
    satellites                 1
    slots per satellite        1
    terminals                  2
    handovers                  0
    terminals dropped          0
      with no free slot        0
      with none in view        0
    availability         100.00%

    Hours
    hour      peak active  dropped  no free slot  availability
    00:00:00            1        0             0       100.00%
    01:00:00            1        0             0       100.00%
    02:00:00            0        0             0             -

    Worst minutes
    none

    Handovers per satellite
    satellite  in  out  peak slots
    high        0    0           1

    Dropped terminals
    none

    """

  files = [
    orbits(high),
    terminals("home,10,0\noffice,10,1\n"),
    demand("office,00:00,01:00\nhome,1:00,02:00\n"),
  ]

  result = run_tool(files, "--slots 1 --duration 3h --step 10m --demand demand.csv")
  expect result == CommandResult { stdout }
}

test "a replay follows windows that overlap, touch and run past midnight, for two days" {
  stdout = """
    00:00:00  connected to high at 78.2°
    04:00:00  idle, released high
    18:00:00  connected to high at 78.2°
    19:00:00  idle, released high
    22:00:00  connected to high at 78.2°
    28:00:00  idle, released high
    42:00:00  connected to high at 78.2°
    43:00:00  idle, released high
    46:00:00  connected to high at 78.2°
    48:00:00  end of the run

    """

  files = [
    orbits(high),
    terminals("ship,10,0\n"),
    demand(
      "ship,22:00,02:00\nship,01:00,03:00\nship,03:00,03:30:01\nship,12:10,12:20\nship,18:00,19:00\n"
    ),
  ]

  result = run_tool(files, "--slots 1 --duration 48h --step 30m --demand demand.csv --replay ship")
  expect result == CommandResult { stdout }
}

test "a terminal that becomes active queues behind those that are waiting" {
  stdout = """
    Beam capacity ran out in 01:35:00
    satellites                1
    slots per satellite       1
    terminals                 4
    handovers                 0
    terminals dropped         3
      with no free slot       3
      with none in view       0
    availability         48.71%

    Hours
    hour      peak active  dropped  no free slot  availability
    00:00:00            3        3             3        46.15%
    01:00:00            3        2             2        53.84%

    Worst minutes
    minute    dropped  no free slot
    00:20:00        2             2
    00:50:00        2             2
    01:00:00        2             2

    Handovers per satellite
    satellite  in  out  peak slots
    high        0    0           1

    Dropped terminals
    terminal  drops  no free slot  none in view
    twice         2      00:50:00             -
    late          1      00:30:00             -
    patient       1      00:20:00             -

    """

  files = [
    orbits(high),
    terminals("late,10,0\nfirst,10,1\ntwice,10,2\npatient,10,3\n"),
    demand(
      "late,00:40,24:00\nfirst,00:00,00:40\ntwice,00:10,00:30\ntwice,00:50,01:20\npatient,00:20,01:10\n"
    ),
  ]

  result = run_tool(files, "--slots 1 --duration 95m --step 10m --demand demand.csv --worst 3")
  expect result == CommandResult { stdout }
}

test "a terminal that's refused on its return is dropped again, and not still dropped" {
  stdout = """
    00:00:00  idle
    00:10:00  dropped: no free slot
    00:30:00  idle
    00:50:00  dropped: no free slot
    01:20:00  idle
    01:35:00  end of the run

    """

  files = [
    orbits(high),
    terminals("late,10,0\nfirst,10,1\ntwice,10,2\npatient,10,3\n"),
    demand(
      "late,00:40,24:00\nfirst,00:00,00:40\ntwice,00:10,00:30\ntwice,00:50,01:20\npatient,00:20,01:10\n"
    ),
  ]

  result = run_tool(files, "--slots 1 --duration 95m --step 10m --demand demand.csv --replay twice")
  expect result == CommandResult { stdout }
}

test "the slot of a terminal that goes idle is free for a handover, before one that becomes active" {
  stdout = """
    Beam capacity ran out in 00:03:00
    satellites                2
    slots per satellite       1
    terminals                 3
    handovers                 1
    terminals dropped         1
      with no free slot       1
      with none in view       0
    availability         83.33%

    Hours
    hour      peak active  dropped  no free slot  availability
    00:00:00            2        1             1        83.33%

    Worst minutes
    minute    dropped  no free slot
    00:02:00        1             1

    Handovers per satellite
    satellite  in  out  peak slots
    lead        0    1           1
    trail       1    0           1

    Dropped terminals
    terminal  drops  no free slot  none in view
    waker         1      00:01:00             -

    """

  files = [
    orbits("lead,550,0,0,2\ntrail,550,0,0,-5\n"),
    terminals("waker,0,0\nsleeper,0,0\nmover,0,0\n"),
    demand("sleeper,00:00,00:02\nwaker,00:02,01:00\n"),
  ]

  result = run_tool(files, "--slots 1 --duration 3m --step 1m --demand demand.csv")
  expect result == CommandResult { stdout }
}

test "if nobody is ever active, capacity holds and there's no availability" {
  files = [orbits(high), terminals("home,10,0\n"), demand("home,18:00,23:00\n")]
  report = run_tool(files, "--slots 0 --demand demand.csv").stdout
  expect report.starts_with("Beam capacity held") and report.contains("availability         -\n")
}

test "windows that cover the whole day give the same output as no --demand" {
  windows = "pole,0:00,24:00\nann,0:02,0:05\nann,0:05,0:02\nbob,0:01,24:00\nbob,23:00,0:03\n"
  files = pass + [demand(windows)]
  replay = each("", "--replay ann", "--replay bob", "--replay pole")
  options = "--step 1m --slots 1 --duration 25h {replay}"
  result = run_tool(files, "{options} --demand demand.csv")
  expect result.exit_code == 0 and result == run_tool(files, options)
}
