// These tests run the real main on a simulated machine.
import random
import server/scenarios { CommandResult, run_command, start_command, write_file }

// These move east along the equator at 3.52° a minute, and are above 25° from the ground within
// 8.46° of them. So from longitude 0, A is in view until 2:24, B from 1:52 to 6:40, and C from 2:09
// to 6:57.
const orbits = """
  name,altitude_km,inclination_deg,node_deg,phase_deg
  A,550,0,0,0
  B,550,0,0,-15
  C,550,0,0,-16
  """

const terminals = """
  name,latitude_deg,longitude_deg
  pole,90,0
  ann,0,0
  bob,0,0
  """

const pass = "orbits.csv terminals.csv --min-elevation 25 --step 1m"

fn with_tool(scene: fn()) {
  files = [("orbits.csv", orbits.bytes), ("terminals.csv", terminals.bytes)]
  scenarios.run(main, autostart: false, files: files, scene)
}

test "the report on a pass that was worked out by hand" with scenarios {
  stdout = """
    Beam capacity ran out in 00:08:00
    satellites                3
    slots per satellite       1
    terminals                 3
    handovers                 1
    terminals dropped         3
      with no free slot       1
      with none in view       3
    availability         50.00%

    Hours
    hour      peak active  dropped  no free slot  availability
    00:00:00            3        3             1        50.00%

    Worst minutes
    minute    dropped  no free slot
    00:07:00        3             0
    00:00:00        2             1
    00:01:00        2             1

    Handovers per satellite
    satellite  in  out  peak slots
    A           0    1           1
    B           0    0           1
    C           1    0           1

    Dropped terminals
    terminal  drops  no free slot  none in view
    bob           2      00:02:00      00:01:00
    pole          1             -      00:08:00
    ann           1             -      00:01:00

    """

  with_tool(() => {
    expect run_command("{pass} --slots 1 --duration 8m --worst 3") == CommandResult { stdout }
  })
}

test "with enough slots and coverage, capacity holds and nobody is dropped" with scenarios {
  with_tool(() => {
    write_file("terminals.csv", terminals.replace("pole,90,0\n", ""))
    report = run_command("{pass} --slots 2 --duration 7m").stdout
    expect report.starts_with("Beam capacity held")
    expect report.contains("handovers                  2\nterminals dropped          0\n")
    expect report.contains("Worst minutes\nnone\n")
      and report.ends_with("Dropped terminals\nnone\n")
  })
}

test "by default a run lasts an hour, in steps of 10 s, and lists ten minutes" with scenarios {
  command = "orbits.csv terminals.csv --slots 1 --min-elevation 25"
  with_tool(() => {
    result = run_command(command)
    expect result.exit_code == 0
    expect result == run_command("{command} --duration 1h --step 10s --worst 10")
  })
}

test "capacity holds if terminals are only dropped with no satellite in view" with scenarios {
  with_tool(() => {
    report = run_command("{pass} --slots 2 --duration 8m").stdout
    expect report.starts_with("Beam capacity held")
      and report.contains("with none in view       3\n")
  })
}

test "a replay tells one terminal's part in that pass" with scenarios {
  ann = """
    00:00:00  connected to A at 90.0°
    00:03:00  handed over from A to C at 38.3°
    00:07:00  dropped from C: none in view
    00:08:00  end of the run

    """
  bob = """
    00:00:00  dropped: no free slot
    00:02:00  connected to B at 26.8°
    00:07:00  dropped from B: none in view
    00:08:00  end of the run

    """

  with_tool(() => {
    expect run_command("{pass} --slots 1 --duration 8m --replay ann")
      == CommandResult { stdout: ann }
    expect run_command("{pass} --slots 1 --duration 8m --replay bob")
      == CommandResult { stdout: bob }
  })
}

test "a replay says when the cause of an outage changes" with scenarios {
  stdout = """
    00:00:00  dropped: no free slot
    00:07:00  still dropped: none in view
    00:09:00  end of the run

    """

  with_tool(() => {
    expect run_command("{pass} --slots 0 --duration 9m --replay ann") == CommandResult { stdout }
  })
}

// E starts over ann and moves east, and W starts over bob and moves west. Five minutes later they
// have changed places, so each terminal needs the other's slot.
fn write_crossing(more_terminals: Str = "") {
  write_file(
    "orbits.csv",
    "name,altitude_km,inclination_deg,node_deg,phase_deg\nE,550,0,0,0\nW,550,180,20,0\n",
  )
  write_file(
    "terminals.csv",
    "name,latitude_deg,longitude_deg\nann,0,0\nbob,0,20\n{more_terminals}",
  )
}

const crossing = "orbits.csv terminals.csv --slots 1 --min-elevation 25 --step 5m --duration 6m"

test "a drop that lasts no time counts in every part of the report" with scenarios {
  stdout = """
    Beam capacity ran out in 00:06:00
    satellites                 2
    slots per satellite        1
    terminals                  2
    handovers                  1
    terminals dropped          1
      with no free slot        1
      with none in view        0
    availability         100.00%

    Hours
    hour      peak active  dropped  no free slot  availability
    00:00:00            2        1             1       100.00%

    Worst minutes
    minute    dropped  no free slot
    00:05:00        1             1

    Handovers per satellite
    satellite  in  out  peak slots
    E           1    0           1
    W           0    1           1

    Dropped terminals
    terminal  drops  no free slot  none in view
    ann           1      00:00:00             -

    """

  with_tool(() => {
    write_crossing()
    expect run_command(crossing) == CommandResult { stdout }
  })
}

test "a slot goes to a terminal that was waiting, and not to one that lost its own in that step"
    with scenarios {
  with_tool(() => {
    write_crossing(more_terminals: "cat,0,0\n")
    expect run_command("{crossing} --replay cat").stdout.contains("00:05:00  connected to W")
    expect run_command("{crossing} --replay ann").stdout
      .ends_with("00:05:00  dropped from E: no free slot\n00:06:00  end of the run\n")
  })
}

test "when two full satellites change places, only one terminal is dropped" with scenarios {
  with_tool(() => {
    write_crossing()
    write_file(
      "terminals.csv",
      "name,latitude_deg,longitude_deg\na1,0,0\na2,0,0\na3,0,0\nb1,0,20\nb2,0,20\nb3,0,20\n",
    )
    report = run_command(crossing.replace("--slots 1", "--slots 3")).stdout
    expect report.contains("handovers                  5\nterminals dropped          1\n")
  })
}

test "a replay of an unknown terminal is refused" with scenarios {
  stderr = "handover: terminals.csv has no terminal named cat\n"
  with_tool(() => {
    expect run_command("{pass} --slots 1 --replay cat") == CommandResult { exit_code: 2, stderr }
  })
}

test "a name can't send control characters to the screen" with scenarios {
  with_tool(() => {
    write_file("orbits.csv", orbits.replace("A,", "A\u{1b}[2J,"))
    output = run_command("{pass} --slots 1 {each("--worst 1", "--replay ann")}").stdout
    expect output.contains("[2J") and not output.contains("\u{1b}")
  })
}

test "a file that's missing or wrong is named, and the exit code is 2" with scenarios {
  with_tool(() => {
    expect run_command("orbits.csv x --slots 1 --min-elevation 25")
      == CommandResult { exit_code: 2, stderr: "handover: x: no such file or folder\n" }

    write_file("terminals.csv", "{terminals}\ncat,91,0")
    stderr = "handover: terminals.csv: latitude_deg: must be from -90 to 90, on line 5\n"
    expect run_command("{pass} --slots 1") == CommandResult { exit_code: 2, stderr }
  })
}

test "an option that's missing or out of range is named, and the exit code is 2" with scenarios {
  (options, culprit) = each(
    ("--min-elevation 25", "--slots"),
    ("--slots 1", "--min-elevation"),
    ("--slots -1 --min-elevation 25", "--slots"),
    ("--slots 1 --min-elevation -1", "--min-elevation"),
    ("--slots 1 --min-elevation 91", "--min-elevation"),
    ("--slots 1 --min-elevation NaN", "--min-elevation"),
    ("--slots 1 --min-elevation 25 --step 0s", "--step"),
    ("--slots 1 --min-elevation 25 --step 1.5s", "--step"),
    ("--slots 1 --min-elevation 25 --duration 0s", "--duration"),
    ("--slots 1 --min-elevation 25 --worst 0", "--worst"),
    ("--slots 1 --min-elevation 25 --min-stay 0s", "--min-stay"),
    ("--slots 1 --min-elevation 25 --min-stay 3601s", "--min-stay"),
    ("--slots 1 --min-elevation 25 --min-stay 1.5s", "--min-stay"),
    ("--slots 1 --min-elevation 25 --min-stay -1m", "--min-stay"),
    ("--slots 1 --min-elevation 25 --min-stay 180", "--min-stay"),
    ("--slots 1 --min-elevation 25 --min-stay soon", "--min-stay"),
  )

  with_tool(() => {
    result = run_command("orbits.csv terminals.csv {options}")
    expect result.exit_code == 2 and result.stdout == "" and result.stderr.contains(culprit)
  })
}

test "a reader that goes away ends the tool with 141" with scenarios {
  with_tool(() => {
    process = start_command("{pass} --slots 1")
    process.close_output()
    expect process.wait_for_exit(1m) == 141
  })
}

// This one stays over longitude 0.
const high = "high,35793,0,0,0\n"

// Writes the three files from their rows, and runs the tool on them.
fn run_on(satellites: Str, places: Str, windows: Str, options: Str) -> CommandResult {
  write_file("orbits.csv", "name,altitude_km,inclination_deg,node_deg,phase_deg\n{satellites}")
  write_file("terminals.csv", "name,latitude_deg,longitude_deg\n{places}")
  write_file("demand.csv", "terminal,from,until\n{windows}")
  run_command("orbits.csv terminals.csv --min-elevation 25 {options}")
}

test "an office and a home share a slot, and an hour with nobody active has no availability"
    with scenarios {
  stdout = """
    Beam capacity held in 03:00:00
    satellites                 1
    slots per satellite        1
    terminals                  2
    handovers                  0
    terminals dropped          0
      with no free slot        0
      with none in view        0
    availability         100.00%

    Hours
    hour      peak active  dropped  no free slot  availability
    00:00:00            1        0             0       100.00%
    01:00:00            1        0             0       100.00%
    02:00:00            0        0             0             -

    Worst minutes
    none

    Handovers per satellite
    satellite  in  out  peak slots
    high        0    0           1

    Dropped terminals
    none

    """

  with_tool(() => {
    result = run_on(
      high,
      "home,10,0\noffice,10,1\n",
      "office,00:00,01:00\nhome,1:00,02:00\n",
      "--slots 1 --duration 3h --step 10m --demand demand.csv",
    )
    expect result == CommandResult { stdout }
  })
}

test "a replay follows windows that overlap, touch and run past midnight, for two days"
    with scenarios {
  stdout = """
    00:00:00  connected to high at 78.2°
    04:00:00  idle, released high
    18:00:00  connected to high at 78.2°
    19:00:00  idle, released high
    22:00:00  connected to high at 78.2°
    28:00:00  idle, released high
    42:00:00  connected to high at 78.2°
    43:00:00  idle, released high
    46:00:00  connected to high at 78.2°
    48:00:00  end of the run

    """

  with_tool(() => {
    result = run_on(
      high,
      "ship,10,0\n",
      "ship,22:00,02:00\nship,01:00,03:00\nship,03:00,03:30:01\nship,12:10,12:20\nship,18:00,19:00\n",
      "--slots 1 --duration 48h --step 30m --demand demand.csv --replay ship",
    )
    expect result == CommandResult { stdout }
  })
}

test "a terminal that becomes active queues behind those that are waiting" with scenarios {
  stdout = """
    Beam capacity ran out in 01:35:00
    satellites                1
    slots per satellite       1
    terminals                 4
    handovers                 0
    terminals dropped         3
      with no free slot       3
      with none in view       0
    availability         48.71%

    Hours
    hour      peak active  dropped  no free slot  availability
    00:00:00            3        3             3        46.15%
    01:00:00            3        2             2        53.84%

    Worst minutes
    minute    dropped  no free slot
    00:20:00        2             2
    00:50:00        2             2
    01:00:00        2             2

    Handovers per satellite
    satellite  in  out  peak slots
    high        0    0           1

    Dropped terminals
    terminal  drops  no free slot  none in view
    twice         2      00:50:00             -
    late          1      00:30:00             -
    patient       1      00:20:00             -

    """

  with_tool(() => {
    result = run_on(
      high,
      "late,10,0\nfirst,10,1\ntwice,10,2\npatient,10,3\n",
      "late,00:40,24:00\nfirst,00:00,00:40\ntwice,00:10,00:30\ntwice,00:50,01:20\npatient,00:20,01:10\n",
      "--slots 1 --duration 95m --step 10m --demand demand.csv --worst 3",
    )
    expect result == CommandResult { stdout }
  })
}

test "a terminal that's refused on its return is dropped again, and not still dropped"
    with scenarios {
  stdout = """
    00:00:00  idle
    00:10:00  dropped: no free slot
    00:30:00  idle
    00:50:00  dropped: no free slot
    01:20:00  idle
    01:35:00  end of the run

    """

  with_tool(() => {
    result = run_on(
      high,
      "late,10,0\nfirst,10,1\ntwice,10,2\npatient,10,3\n",
      "late,00:40,24:00\nfirst,00:00,00:40\ntwice,00:10,00:30\ntwice,00:50,01:20\npatient,00:20,01:10\n",
      "--slots 1 --duration 95m --step 10m --demand demand.csv --replay twice",
    )
    expect result == CommandResult { stdout }
  })
}

test "the slot of a terminal that goes idle is free for a handover, before one that becomes active"
    with scenarios {
  stdout = """
    Beam capacity ran out in 00:03:00
    satellites                2
    slots per satellite       1
    terminals                 3
    handovers                 1
    terminals dropped         1
      with no free slot       1
      with none in view       0
    availability         83.33%

    Hours
    hour      peak active  dropped  no free slot  availability
    00:00:00            2        1             1        83.33%

    Worst minutes
    minute    dropped  no free slot
    00:02:00        1             1

    Handovers per satellite
    satellite  in  out  peak slots
    lead        0    1           1
    trail       1    0           1

    Dropped terminals
    terminal  drops  no free slot  none in view
    waker         1      00:01:00             -

    """

  with_tool(() => {
    result = run_on(
      "lead,550,0,0,2\ntrail,550,0,0,-5\n",
      "waker,0,0\nsleeper,0,0\nmover,0,0\n",
      "sleeper,00:00,00:02\nwaker,00:02,01:00\n",
      "--slots 1 --duration 3m --step 1m --demand demand.csv",
    )
    expect result == CommandResult { stdout }
  })
}

test "without --demand, every terminal is active in every hour" with scenarios {
  stdout = """
    Beam capacity held in 02:00:00
    satellites                1
    slots per satellite       2
    terminals                 3
    handovers                 0
    terminals dropped         1
      with no free slot       0
      with none in view       1
    availability         66.66%

    Hours
    hour      peak active  dropped  no free slot  availability
    00:00:00            3        1             0        66.66%
    01:00:00            3        1             0        66.66%

    Worst minutes
    minute    dropped  no free slot
    00:00:00        1             0

    Handovers per satellite
    satellite  in  out  peak slots
    high        0    0           2

    Dropped terminals
    terminal  drops  no free slot  none in view
    far           1             -      02:00:00

    """

  with_tool(() => {
    result = run_on(
      high,
      "near,10,0\nalso,10,1\nfar,10,180\n",
      "",
      "--slots 2 --duration 2h --step 20m --worst 1",
    )
    expect result == CommandResult { stdout }
  })
}

test "a wrong demand file is refused, with its name, the line and the value" with scenarios {
  (windows, message) = each(
    ("home,18:00,23:00\nhoem,06:00,07:00\n", `terminal: "hoem" isn't a terminal's name, on line 3`),
    ("home,18:00,18:00:00\n", `until: "18:00:00" is the same time as from, "18:00", on line 2`),
    ("home,6:00,7pm\n", `until: "7pm" isn't HH:MM or HH:MM:SS, from 00:00 to 24:00, on line 2`),
    ("", "expected a header and at least one row"),
  )

  with_tool(() => {
    result =
      run_on(high, "home,10,0\n", windows, "--slots 1 --duration 1h --step 10m --demand demand.csv")
    expect result == CommandResult { exit_code: 2, stderr: "handover: demand.csv: {message}\n" }
  })
}

test "if nobody is ever active, capacity holds and there's no availability" with scenarios {
  with_tool(() => {
    report =
      run_on(high, "home,10,0\n", "home,18:00,23:00\n", "--slots 0 --demand demand.csv").stdout
    expect report.starts_with("Beam capacity held") and report.contains("availability         -\n")
  })
}

test "windows that cover the whole day give the same output as no --demand" with scenarios {
  windows = "pole,0:00,24:00\nann,0:02,0:05\nann,0:05,0:02\nbob,0:01,24:00\nbob,23:00,0:03\n"
  command =
    "{pass} --slots 1 --duration 25h {each("", "--replay ann", "--replay bob", "--replay pole")}"
  with_tool(() => {
    write_file("demand.csv", "terminal,from,until\n{windows}")
    result = run_command("{command} --demand demand.csv")
    expect result.exit_code == 0 and result == run_command(command)
  })
}

// From longitude 0, the first is rising, and sets between 2:58 and 2:59. The second is already
// setting, but stays in view for much longer.
const fast = "fast,550,0,0,-2\n"
const slow = "slow,8000,0,0,10\n"

test "a satellite that only just lasts is chosen as usual, and kept until it sets" with scenarios {
  stdout = """
    00:00:00  connected to fast at 66.1°
    00:03:00  handed over from fast to slow at 67.0°
    00:05:00  end of the run

    """

  with_tool(() => {
    result = run_on(
      fast + slow,
      "ann,0,0\n",
      "",
      "--slots 1 --duration 5m --step 10s --min-stay 178s --replay ann",
    )
    expect result == CommandResult { stdout }
  })
}

test "a satellite that sets a second too soon is avoided, though the run ends before that"
    with scenarios {
  stdout = """
    00:00:00  connected to slow at 72.2°
    00:01:00  end of the run

    """

  with_tool(() => {
    result = run_on(
      fast + slow,
      "ann,0,0\n",
      "",
      "--slots 1 --duration 1m --step 10s --min-stay 179s --replay ann",
    )
    expect result == CommandResult { stdout }
  })
}

test "a handover avoids a short-lived satellite" with scenarios {
  stdout = """
    00:00:00  connected to first at 77.5°
    00:05:50  handed over from first to slow at 62.2°
    00:10:00  end of the run

    """

  with_tool(() => {
    result = run_on(
      "first,1200,0,0,-2\nbrief,550,0,0,-20\n{slow}",
      "ann,0,0\n",
      "",
      "--slots 1 --duration 10m --step 10s --min-stay 4m --replay ann",
    )
    expect result == CommandResult { stdout }
  })
}

test "if the best lasting satellite is full, the next lasting one is taken" with scenarios {
  stdout = """
    Beam capacity held in 00:02:00
    satellites                 3
    slots per satellite        1
    terminals                  2
    handovers                  0
    terminals dropped          0
      with no free slot        0
      with none in view        0
    availability         100.00%

    Hours
    hour      peak active  dropped  no free slot  availability
    00:00:00            2        0             0       100.00%

    Worst minutes
    none

    Handovers per satellite
    satellite  in  out  peak slots
    fast        0    0           0
    mid         0    0           1
    slow        0    0           1

    Dropped terminals
    none

    """

  with_tool(() => {
    result = run_on(
      "{fast}mid,1200,0,0,-12\n{slow}",
      "ann,0,0\nbob,0,0\n",
      "",
      "--slots 1 --duration 2m --step 1m --min-stay 4m",
    )
    expect result == CommandResult { stdout }
  })
}

test "a terminal looks ahead past the end of its window" with scenarios {
  stdout = """
    00:00:00  idle
    00:01:00  connected to slow at 70.5°
    00:02:00  idle, released slow
    00:03:00  end of the run

    """

  with_tool(() => {
    result = run_on(
      fast + slow,
      "ann,0,0\n",
      "ann,00:01,00:02\n",
      "--slots 1 --duration 3m --step 10s --min-stay 3m --demand demand.csv --replay ann",
    )
    expect result == CommandResult { stdout }
  })
}

test "terminals that look ahead are dropped for the usual causes" with scenarios {
  stdout = """
    Beam capacity ran out in 00:02:00
    satellites                2
    slots per satellite       1
    terminals                 4
    handovers                 0
    terminals dropped         2
      with no free slot       1
      with none in view       1
    availability         50.00%

    Hours
    hour      peak active  dropped  no free slot  availability
    00:00:00            4        2             1        50.00%

    Worst minutes
    minute    dropped  no free slot
    00:00:00        2             1
    00:01:00        2             1

    Handovers per satellite
    satellite  in  out  peak slots
    first       0    0           1
    slow        0    0           1

    Dropped terminals
    terminal  drops  no free slot  none in view
    cat           1      00:02:00             -
    far           1             -      00:02:00

    """

  with_tool(() => {
    result = run_on(
      "first,1200,0,0,-2\n{slow}",
      "ann,0,0\nbob,0,0\ncat,0,0\nfar,80,0\n",
      "",
      "--slots 1 --duration 2m --step 1m --min-stay 2m",
    )
    expect result == CommandResult { stdout }
  })
}

test "if the lasting satellites are full, a terminal takes a short-lived one and keeps it"
    with scenarios {
  stdout = """
    00:00:00  connected to fast at 66.1°
    00:03:00  handed over from fast to slow at 67.0°
    00:05:00  end of the run

    """

  with_tool(() => {
    result = run_on(
      fast + slow,
      "ann,0,0\nbob,0,0\n",
      "ann,00:00,00:01\n",
      "--slots 1 --duration 5m --min-stay 3m --demand demand.csv --replay bob",
    )
    expect result == CommandResult { stdout }
  })
}

test "if every satellite is lasting, or none is, --min-stay changes nothing" with scenarios {
  command = "{pass} --slots 1 --duration 8m {each("", "--replay ann", "--replay bob")}"
  with_tool(() => {
    result = run_command("{command} --min-stay {each("1s", "1h", "3600s")}")
    expect result.exit_code == 0 and result == run_command(command)
  })
}

test "a run that ends before the busy hours says that it missed them" with scenarios {
  stdout = """
    Beam capacity held in 01:00:00
    Warning: the run missed the peak of demand, 3 active at 18:30:00
    satellites                 1
    slots per satellite        1
    terminals                  4
    handovers                  0
    terminals dropped          0
      with no free slot        0
      with none in view        0
    availability         100.00%

    Hours
    hour      peak active  dropped  no free slot  availability
    00:00:00            1        0             0       100.00%

    Worst minutes
    none

    Handovers per satellite
    satellite  in  out  peak slots
    high        0    0           1

    Dropped terminals
    none

    """

  with_tool(() => {
    result = run_on(
      high,
      "ship,10,0\noffice,10,0\nhome,10,0\nshop,10,0\n",
      "shop,21:00,22:00\noffice,08:00,17:00\nhome,17:00,23:00\nhome,18:00,20:00\nshop,18:30,19:00\n",
      "--slots 1 --demand demand.csv",
    )
    expect result == CommandResult { stdout }
  })
}

test "a run that steps over the peak says that it missed it, even if capacity ran out"
    with scenarios {
  stdout = """
    Beam capacity ran out in 02:00:00
    Warning: the run missed the peak of demand, 2 active at 00:05:30
    satellites               1
    slots per satellite      0
    terminals                2
    handovers                0
    terminals dropped        1
      with no free slot      1
      with none in view      0
    availability         0.00%

    Hours
    hour      peak active  dropped  no free slot  availability
    00:00:00            1        1             1         0.00%
    01:00:00            0        0             0             -

    Worst minutes
    minute    dropped  no free slot
    00:00:00        1             1

    Handovers per satellite
    satellite  in  out  peak slots
    high        0    0           0

    Dropped terminals
    terminal  drops  no free slot  none in view
    night         1      01:00:00             -

    """

  with_tool(() => {
    result = run_on(
      high,
      "ann,10,0\nnight,10,0\n",
      "ann,0:05:30,0:55\nnight,22:00,00:30\n",
      "--slots 0 --duration 2h --step 1h --demand demand.csv",
    )
    expect result == CommandResult { stdout }
  })
}

test "there's no warning if some step has as many active terminals as the peak" with scenarios {
  stdout = """
    Beam capacity held in 01:00:00
    satellites                 1
    slots per satellite        2
    terminals                  3
    handovers                  0
    terminals dropped          0
      with no free slot        0
      with none in view        0
    availability         100.00%

    Hours
    hour      peak active  dropped  no free slot  availability
    00:00:00            2        0             0       100.00%

    Worst minutes
    none

    Handovers per satellite
    satellite  in  out  peak slots
    high        0    0           2

    Dropped terminals
    none

    """

  with_tool(() => {
    result = run_on(
      high,
      "ship,10,0\nearly,10,0\nlate,10,0\n",
      "ship,00:00,12:00\nship,12:00,24:00\nearly,00:25,00:35\nlate,18:00,19:00\n",
      "--slots 2 --step 10m --demand demand.csv",
    )
    expect result == CommandResult { stdout }
  })
}

test "a second --demand is refused, and doesn't replace the first" with scenarios {
  with_tool(() => {
    write_file("offices.csv", "terminal,from,until\noffice,08:00,17:00\n")
    write_file("homes.csv", "terminal,from,until\nhome,17:00,23:00\n")
    result = run_on(
      high,
      "office,10,0\nhome,10,0\n",
      "",
      "--slots 1 --demand offices.csv --demand homes.csv",
    )
    expect result.exit_code == 2 and result.stdout == "" and result.stderr.contains("--demand")
  })
}

test "any option that's given twice is refused by name, even with the same value" with scenarios {
  options = [
    ("--slots", "1"),
    ("--min-elevation", "25"),
    ("--demand", "demand.csv"),
    ("--duration", "1m"),
    ("--step", "10s"),
    ("--min-stay", "1m"),
    ("--worst", "10"),
    ("--replay", "ann"),
  ]

  command = "orbits.csv terminals.csv " + options.map(((name, value)) => "{name} {value}").join(" ")
  (name, value) = options[each(0..options.size)]
  with_tool(() => {
    write_file("demand.csv", "terminal,from,until\nann,0:00,1:00\n")
    expect run_command(command).exit_code == 0
    result = run_command("{command} {name}{each(" ", "=")}{value}")
    expect result.exit_code == 2 and result.stdout == ""
    expect result.stderr.contains("{name} was given twice")
  })
}

test "of two equally high satellites, the earlier in the file is taken" with scenarios {
  stdout = "00:00:00  connected to y at 41.0°\n00:00:10  end of the run\n"

  // The first is x's mirror image, and the second is its own orbit.
  satellites = "{each("y,550,53,180,175", "y,550,53,0,355")}\nx,550,53,0,-5\n"
  with_tool(() => {
    result = run_on(satellites, "ann,0,0\n", "", "--slots 1 --duration 10s --replay ann")
    expect result == CommandResult { stdout }
  })
}

test "a satellite that's only a little lower doesn't tie" with scenarios {
  stdout = "00:00:00  connected to x at 41.0°\n00:00:10  end of the run\n"
  with_tool(() => {
    result = run_on(
      "lower,550,53,0,-5.00001\ny,550,53,0,355\nx,550,53,0,-5\n",
      "ann,0,0\nbob,0,0\n",
      "",
      "--slots 1 --duration 10s --replay bob",
    )
    expect result == CommandResult { stdout }
  })
}

test "names that differ only by a direction mark are refused as a repeat" with scenarios {
  stderr = "handover: terminals.csv: name: ann is used on line 2, and again on line 3\n"
  with_tool(() => {
    result = run_on(high, "ann,10,0\nann\u{200e},80,0\n", "", "--slots 1 --duration 10s")
    expect result == CommandResult { exit_code: 2, stderr }
  })
}

test "a name with a direction mark can be given without it" with scenarios {
  stdout = """
    00:00:00  idle
    00:01:00  connected to high at 78.2°
    00:02:00  idle, released high
    00:03:00  end of the run

    """

  with_tool(() => {
    result = run_on(
      "hi\u{61c}gh,35793,0,0,0\n",
      "ann\u{200e},10,0\n",
      "\u{200f}ann,00:01,00:02\n",
      "--slots 1 --duration 3m --demand demand.csv --replay ann",
    )
    expect result == CommandResult { stdout }
  })
}

// Returns the name with up to two direction marks in each of its gaps, and at each end.
fn with_marks(name: Str, edit rng: random.Rng) -> Text {
  var marked = ""
  for index in 0..=name.size {
    for _ in 0..rng.below(3) {
      marked.add(["\u{61c}", "\u{200e}", "\u{200f}"][rng.below(3)])
    }

    if index < name.size { marked.push_char(Char(name[index])) }
  }

  marked
}

// Takes the names of two satellites, two terminals, a row of demand and a replay. It returns what
// comes of a report and of that replay.
fn run_with_names(names: [Text]) -> List<CommandResult> {
  ["", " --replay={names[5]}"].map(replay => {
    run_on(
      "{names[0]},35793,0,0,0\n{names[1]},35793,0,0,9\n",
      "{names[2]},10,0\n{names[3]},80,0\n",
      "{names[4]},0:00,0:01\n",
      "--slots 1 --duration 2m --step 1m --demand demand.csv{replay}",
    )
  })
}

// In a file, the spaces around a name aren't part of it.
const spellings: List<Text> = ["a", "b", "a b", " a", "b\t ", " ", ""]

test "direction marks in names change nothing that's printed, and nothing that's refused" (
  seed: u64,
) with scenarios {
  // It starts from names that are accepted, and changes one, which may then be blank or repeated.
  var rng = random.new(seed), names: List<Text> = ["a", "b", "a", "b", "a", "b"]
  names[rng.below(5)] = spellings[rng.below(spellings.size)]
  names[5] = ["a", "b", "b", ""][rng.below(4)]
  var marked = List<Text>()
  for name in names { marked.push(with_marks(name, edit rng)) }

  with_tool(() => { expect run_with_names(marked) == run_with_names(names) })
}

test "a name with nothing but direction marks is refused as blank, wherever it is" with scenarios {
  var names: List<Text> = ["a", "b", "a", "b", "a", "b"]
  names[each(0..names.size)] = "\u{200e}\u{61c}\u{200f}"
  with_tool(() => {
    result = run_with_names(names)[1]
    expect result.exit_code == 2
      and result.stdout == ""
      and result.stderr.contains("can't be blank")
  })
}
