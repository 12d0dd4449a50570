// Which satellite a terminal takes, in a tie and with --min-stay.
import server/scenarios { CommandResult }
import ./tool { demand, orbits, pass, run_tool, terminals }

with scenarios

// From longitude 0, the first is rising, and sets between 2:58 and 2:59. The second is already
// setting, but stays in view for much longer.
const fast = "fast,550,0,0,-2\n"
const slow = "slow,8000,0,0,10\n"

test "of two equally high satellites, the earlier in the file is taken" {
  stdout = "00:00:00  connected to y at 41.0°\n00:00:10  end of the run\n"

  // The first is x's mirror image, and the second is its own orbit.
  satellites = "{each("y,550,53,180,175", "y,550,53,0,355")}\nx,550,53,0,-5\n"
  files = [orbits(satellites), terminals("ann,0,0\n")]
  expect run_tool(files, "--slots 1 --duration 10s --replay ann") == CommandResult { stdout }
}

test "a satellite that's only a little lower doesn't tie" {
  stdout = "00:00:00  connected to x at 41.0°\n00:00:10  end of the run\n"
  files = [
    orbits("lower,550,53,0,-5.00001\ny,550,53,0,355\nx,550,53,0,-5\n"),
    terminals("ann,0,0\nbob,0,0\n"),
  ]

  expect run_tool(files, "--slots 1 --duration 10s --replay bob") == CommandResult { stdout }
}

test "a low satellite that's barely rising is preferred to one overhead that's barely setting" {
  files = [orbits("over,35786,0,0,1\nlow,35786,0,0,-50\n"), terminals("ann,0,0\n")]
  expect run_tool(files, "--slots 1 --replay ann").stdout.starts_with("00:00:00  connected to low")
}

test "a satellite that only just lasts is chosen as usual, and kept until it sets" {
  stdout = """
    00:00:00  connected to fast at 66.1°
    00:03:00  handed over from fast to slow at 67.0°
    00:05:00  end of the run

    """

  files = [orbits(fast + slow), terminals("ann,0,0\n")]
  result = run_tool(files, "--slots 1 --duration 5m --step 10s --min-stay 178s --replay ann")
  expect result == CommandResult { stdout }
}

test "a satellite that sets a second too soon is avoided, though the run ends before that" {
  stdout = """
    00:00:00  connected to slow at 72.2°
    00:01:00  end of the run

    """

  files = [orbits(fast + slow), terminals("ann,0,0\n")]
  result = run_tool(files, "--slots 1 --duration 1m --step 10s --min-stay 179s --replay ann")
  expect result == CommandResult { stdout }
}

test "a handover avoids a short-lived satellite" {
  stdout = """
    00:00:00  connected to first at 77.5°
    00:05:50  handed over from first to slow at 62.2°
    00:10:00  end of the run

    """

  files = [orbits("first,1200,0,0,-2\nbrief,550,0,0,-20\n{slow}"), terminals("ann,0,0\n")]
  result = run_tool(files, "--slots 1 --duration 10m --step 10s --min-stay 4m --replay ann")
  expect result == CommandResult { stdout }
}

test "if the best lasting satellite is full, the next lasting one is taken" {
  stdout = """
    Beam capacity held in 00:02:00
    satellites                 3
    slots per satellite        1
    terminals                  2
    handovers                  0
    terminals dropped          0
      with no free slot        0
      with none in view        0
    availability         100.00%

    Hours
    hour      peak active  dropped  no free slot  availability
    00:00:00            2        0             0       100.00%

    Worst minutes
    none

    Handovers per satellite
    satellite  in  out  peak slots
    fast        0    0           0
    mid         0    0           1
    slow        0    0           1

    Dropped terminals
    none

    """

  files = [orbits("{fast}mid,1200,0,0,-12\n{slow}"), terminals("ann,0,0\nbob,0,0\n")]
  result = run_tool(files, "--slots 1 --duration 2m --step 1m --min-stay 4m")
  expect result == CommandResult { stdout }
}

test "if the lasting satellites are full, a terminal takes a short-lived one and keeps it" {
  stdout = """
    00:00:00  connected to fast at 66.1°
    00:03:00  handed over from fast to slow at 67.0°
    00:05:00  end of the run

    """

  files = [orbits(fast + slow), terminals("ann,0,0\nbob,0,0\n"), demand("ann,00:00,00:01\n")]
  result = run_tool(files, "--slots 1 --duration 5m --min-stay 3m --demand demand.csv --replay bob")
  expect result == CommandResult { stdout }
}

test "a terminal looks ahead past the end of its window" {
  stdout = """
    00:00:00  idle
    00:01:00  connected to slow at 70.5°
    00:02:00  idle, released slow
    00:03:00  end of the run

    """

  files = [orbits(fast + slow), terminals("ann,0,0\n"), demand("ann,00:01,00:02\n")]
  result = run_tool(
    files,
    "--slots 1 --duration 3m --step 10s --min-stay 3m --demand demand.csv --replay ann",
  )
  expect result == CommandResult { stdout }
}

test "terminals that look ahead are dropped for the usual causes" {
  stdout = """
    Beam capacity ran out in 00:02:00
    satellites                2
    slots per satellite       1
    terminals                 4
    handovers                 0
    terminals dropped         2
      with no free slot       1
      with none in view       1
    availability         50.00%

    Hours
    hour      peak active  dropped  no free slot  availability
    00:00:00            4        2             1        50.00%

    Worst minutes
    minute    dropped  no free slot
    00:00:00        2             1
    00:01:00        2             1

    Handovers per satellite
    satellite  in  out  peak slots
    first       0    0           1
    slow        0    0           1

    Dropped terminals
    terminal  drops  no free slot  none in view
    cat           1      00:02:00             -
    far           1             -      00:02:00

    """

  files = [orbits("first,1200,0,0,-2\n{slow}"), terminals("ann,0,0\nbob,0,0\ncat,0,0\nfar,80,0\n")]
  result = run_tool(files, "--slots 1 --duration 2m --step 1m --min-stay 2m")
  expect result == CommandResult { stdout }
}

test "if every satellite is lasting, or none is, --min-stay changes nothing" {
  options = "--step 1m --slots 1 --duration 8m {each("", "--replay ann", "--replay bob")}"
  result = run_tool(pass, "{options} --min-stay {each("1s", "1h", "3600s")}")
  expect result.exit_code == 0 and result == run_tool(pass, options)
}

test "a terminal that took a short-lived satellite is dropped if the lasting one stays full" {
  stdout = """
    00:00:00  connected to fast at 66.1°
    00:03:00  dropped from fast: no free slot
    00:32:00  still dropped: none in view
    00:33:00  end of the run

    """

  files = [orbits(fast + slow), terminals("ann,0,0\nbob,0,0\n")]
  result = run_tool(files, "--slots 1 --duration 33m --step 1m --min-stay 3m --replay bob")
  expect result == CommandResult { stdout }
}
