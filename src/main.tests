// These tests run the real main on a simulated machine.
import random
import server/scenarios { CommandResult, run_command, start_command }
import ./command/tool {
  File, demand, high, orbits, pass, pass_satellites, pass_terminals, run_tool, terminals,
  usual_arguments, with_files,
}

with scenarios

test "by default a run lasts an hour, in steps of 10 s, and lists ten minutes" {
  result = run_tool(pass, "--slots 1")
  expect result.exit_code == 0
  expect result == run_tool(pass, "--slots 1 --duration 1h --step 10s --worst 10")
}

test "a name can't send control characters to the screen" {
  files = [orbits(pass_satellites.replace("A,", "A\u{1b}[2J,")), terminals(pass_terminals)]
  output = run_tool(files, "--step 1m --slots 1 {each("--worst 1", "--replay ann")}").stdout
  expect output.contains("[2J") and not output.contains("\u{1b}")
}

test "a file that's missing or wrong is named, and the exit code is 2" {
  with_files(pass, () => {
    expect run_command("orbits.csv x --slots 1 --min-elevation 25")
      == CommandResult { exit_code: 2, stderr: "handover: x: no such file or folder\n" }
  })

  files = [orbits(pass_satellites), terminals("{pass_terminals}\ncat,91,0")]
  stderr = "handover: terminals.csv: latitude_deg: must be from -90 to 90, on line 5\n"
  expect run_tool(files, "--step 1m --slots 1") == CommandResult { exit_code: 2, stderr }
}

test "an option that's missing or out of range is named, and the exit code is 2" {
  (options, culprit) = each(
    ("--min-elevation 25", "--slots"),
    ("--slots 1", "--min-elevation"),
    ("--slots -1 --min-elevation 25", "--slots"),
    ("--slots 1 --min-elevation -1", "--min-elevation"),
    ("--slots 1 --min-elevation 91", "--min-elevation"),
    ("--slots 1 --min-elevation NaN", "--min-elevation"),
    ("--slots 1 --min-elevation 25 --step 0s", "--step"),
    ("--slots 1 --min-elevation 25 --step 1.5s", "--step"),
    ("--slots 1 --min-elevation 25 --duration 0s", "--duration"),
    ("--slots 1 --min-elevation 25 --worst 0", "--worst"),
    ("--slots 1 --min-elevation 25 --min-stay 0s", "--min-stay"),
    ("--slots 1 --min-elevation 25 --min-stay 3601s", "--min-stay"),
    ("--slots 1 --min-elevation 25 --min-stay 1.5s", "--min-stay"),
    ("--slots 1 --min-elevation 25 --min-stay -1m", "--min-stay"),
    ("--slots 1 --min-elevation 25 --min-stay 180", "--min-stay"),
    ("--slots 1 --min-elevation 25 --min-stay soon", "--min-stay"),
  )

  with_files(pass, () => {
    result = run_command("orbits.csv terminals.csv {options}")
    expect result.exit_code == 2 and result.stdout == "" and result.stderr.contains(culprit)
  })
}

test "a reader that goes away ends the tool with 141" {
  with_files(pass, () => {
    process = start_command("{usual_arguments} --step 1m --slots 1")
    process.close_output()
    expect process.wait_for_exit(1m) == 141
  })
}

test "an office and a home share a slot, and an hour with nobody active has no availability" {
  stdout = """
    Beam capacity held in 03:00:00
    satellites                 1
    slots per satellite        1
    terminals                  2
    handovers                  0
    terminals dropped          0
      with no free slot        0
      with none in view        0
    availability         100.00%

    Hours
    hour      peak active  dropped  no free slot  availability
    00:00:00            1        0             0       100.00%
    01:00:00            1        0             0       100.00%
    02:00:00            0        0             0             -

    Worst minutes
    none

    Handovers per satellite
    satellite  in  out  peak slots
    high        0    0           1

    Dropped terminals
    none

    """

  files = [
    orbits(high),
    terminals("home,10,0\noffice,10,1\n"),
    demand("office,00:00,01:00\nhome,1:00,02:00\n"),
  ]

  result = run_tool(files, "--slots 1 --duration 3h --step 10m --demand demand.csv")
  expect result == CommandResult { stdout }
}

test "a replay follows windows that overlap, touch and run past midnight, for two days" {
  stdout = """
    00:00:00  connected to high at 78.2°
    04:00:00  idle, released high
    18:00:00  connected to high at 78.2°
    19:00:00  idle, released high
    22:00:00  connected to high at 78.2°
    28:00:00  idle, released high
    42:00:00  connected to high at 78.2°
    43:00:00  idle, released high
    46:00:00  connected to high at 78.2°
    48:00:00  end of the run

    """

  files = [
    orbits(high),
    terminals("ship,10,0\n"),
    demand(
      "ship,22:00,02:00\nship,01:00,03:00\nship,03:00,03:30:01\nship,12:10,12:20\nship,18:00,19:00\n"
    ),
  ]

  result = run_tool(files, "--slots 1 --duration 48h --step 30m --demand demand.csv --replay ship")
  expect result == CommandResult { stdout }
}

test "a terminal that becomes active queues behind those that are waiting" {
  stdout = """
    Beam capacity ran out in 01:35:00
    satellites                1
    slots per satellite       1
    terminals                 4
    handovers                 0
    terminals dropped         3
      with no free slot       3
      with none in view       0
    availability         48.71%

    Hours
    hour      peak active  dropped  no free slot  availability
    00:00:00            3        3             3        46.15%
    01:00:00            3        2             2        53.84%

    Worst minutes
    minute    dropped  no free slot
    00:20:00        2             2
    00:50:00        2             2
    01:00:00        2             2

    Handovers per satellite
    satellite  in  out  peak slots
    high        0    0           1

    Dropped terminals
    terminal  drops  no free slot  none in view
    twice         2      00:50:00             -
    late          1      00:30:00             -
    patient       1      00:20:00             -

    """

  files = [
    orbits(high),
    terminals("late,10,0\nfirst,10,1\ntwice,10,2\npatient,10,3\n"),
    demand(
      "late,00:40,24:00\nfirst,00:00,00:40\ntwice,00:10,00:30\ntwice,00:50,01:20\npatient,00:20,01:10\n"
    ),
  ]

  result = run_tool(files, "--slots 1 --duration 95m --step 10m --demand demand.csv --worst 3")
  expect result == CommandResult { stdout }
}

test "a terminal that's refused on its return is dropped again, and not still dropped" {
  stdout = """
    00:00:00  idle
    00:10:00  dropped: no free slot
    00:30:00  idle
    00:50:00  dropped: no free slot
    01:20:00  idle
    01:35:00  end of the run

    """

  files = [
    orbits(high),
    terminals("late,10,0\nfirst,10,1\ntwice,10,2\npatient,10,3\n"),
    demand(
      "late,00:40,24:00\nfirst,00:00,00:40\ntwice,00:10,00:30\ntwice,00:50,01:20\npatient,00:20,01:10\n"
    ),
  ]

  result = run_tool(files, "--slots 1 --duration 95m --step 10m --demand demand.csv --replay twice")
  expect result == CommandResult { stdout }
}

test "the slot of a terminal that goes idle is free for a handover, before one that becomes active" {
  stdout = """
    Beam capacity ran out in 00:03:00
    satellites                2
    slots per satellite       1
    terminals                 3
    handovers                 1
    terminals dropped         1
      with no free slot       1
      with none in view       0
    availability         83.33%

    Hours
    hour      peak active  dropped  no free slot  availability
    00:00:00            2        1             1        83.33%

    Worst minutes
    minute    dropped  no free slot
    00:02:00        1             1

    Handovers per satellite
    satellite  in  out  peak slots
    lead        0    1           1
    trail       1    0           1

    Dropped terminals
    terminal  drops  no free slot  none in view
    waker         1      00:01:00             -

    """

  files = [
    orbits("lead,550,0,0,2\ntrail,550,0,0,-5\n"),
    terminals("waker,0,0\nsleeper,0,0\nmover,0,0\n"),
    demand("sleeper,00:00,00:02\nwaker,00:02,01:00\n"),
  ]

  result = run_tool(files, "--slots 1 --duration 3m --step 1m --demand demand.csv")
  expect result == CommandResult { stdout }
}

test "a wrong demand file is refused, with its name, the line and the value" {
  (windows, message) = each(
    ("home,18:00,23:00\nhoem,06:00,07:00\n", `terminal: "hoem" isn't a terminal's name, on line 3`),
    ("home,18:00,18:00:00\n", `until: "18:00:00" is the same time as from, "18:00", on line 2`),
    ("home,6:00,7pm\n", `until: "7pm" isn't HH:MM or HH:MM:SS, from 00:00 to 24:00, on line 2`),
    ("", "expected a header and at least one row"),
  )

  files = [orbits(high), terminals("home,10,0\n"), demand(windows)]
  result = run_tool(files, "--slots 1 --duration 1h --step 10m --demand demand.csv")
  expect result == CommandResult { exit_code: 2, stderr: "handover: demand.csv: {message}\n" }
}

test "if nobody is ever active, capacity holds and there's no availability" {
  files = [orbits(high), terminals("home,10,0\n"), demand("home,18:00,23:00\n")]
  report = run_tool(files, "--slots 0 --demand demand.csv").stdout
  expect report.starts_with("Beam capacity held") and report.contains("availability         -\n")
}

test "windows that cover the whole day give the same output as no --demand" {
  windows = "pole,0:00,24:00\nann,0:02,0:05\nann,0:05,0:02\nbob,0:01,24:00\nbob,23:00,0:03\n"
  files = pass + [demand(windows)]
  replay = each("", "--replay ann", "--replay bob", "--replay pole")
  options = "--step 1m --slots 1 --duration 25h {replay}"
  result = run_tool(files, "{options} --demand demand.csv")
  expect result.exit_code == 0 and result == run_tool(files, options)
}

// From longitude 0, the first is rising, and sets between 2:58 and 2:59. The second is already
// setting, but stays in view for much longer.
const fast = "fast,550,0,0,-2\n"
const slow = "slow,8000,0,0,10\n"

test "a satellite that only just lasts is chosen as usual, and kept until it sets" {
  stdout = """
    00:00:00  connected to fast at 66.1°
    00:03:00  handed over from fast to slow at 67.0°
    00:05:00  end of the run

    """

  files = [orbits(fast + slow), terminals("ann,0,0\n")]
  result = run_tool(files, "--slots 1 --duration 5m --step 10s --min-stay 178s --replay ann")
  expect result == CommandResult { stdout }
}

test "a satellite that sets a second too soon is avoided, though the run ends before that" {
  stdout = """
    00:00:00  connected to slow at 72.2°
    00:01:00  end of the run

    """

  files = [orbits(fast + slow), terminals("ann,0,0\n")]
  result = run_tool(files, "--slots 1 --duration 1m --step 10s --min-stay 179s --replay ann")
  expect result == CommandResult { stdout }
}

test "a handover avoids a short-lived satellite" {
  stdout = """
    00:00:00  connected to first at 77.5°
    00:05:50  handed over from first to slow at 62.2°
    00:10:00  end of the run

    """

  files = [orbits("first,1200,0,0,-2\nbrief,550,0,0,-20\n{slow}"), terminals("ann,0,0\n")]
  result = run_tool(files, "--slots 1 --duration 10m --step 10s --min-stay 4m --replay ann")
  expect result == CommandResult { stdout }
}

test "if the best lasting satellite is full, the next lasting one is taken" {
  stdout = """
    Beam capacity held in 00:02:00
    satellites                 3
    slots per satellite        1
    terminals                  2
    handovers                  0
    terminals dropped          0
      with no free slot        0
      with none in view        0
    availability         100.00%

    Hours
    hour      peak active  dropped  no free slot  availability
    00:00:00            2        0             0       100.00%

    Worst minutes
    none

    Handovers per satellite
    satellite  in  out  peak slots
    fast        0    0           0
    mid         0    0           1
    slow        0    0           1

    Dropped terminals
    none

    """

  files = [orbits("{fast}mid,1200,0,0,-12\n{slow}"), terminals("ann,0,0\nbob,0,0\n")]
  result = run_tool(files, "--slots 1 --duration 2m --step 1m --min-stay 4m")
  expect result == CommandResult { stdout }
}

test "a terminal looks ahead past the end of its window" {
  stdout = """
    00:00:00  idle
    00:01:00  connected to slow at 70.5°
    00:02:00  idle, released slow
    00:03:00  end of the run

    """

  files = [orbits(fast + slow), terminals("ann,0,0\n"), demand("ann,00:01,00:02\n")]
  result = run_tool(
    files,
    "--slots 1 --duration 3m --step 10s --min-stay 3m --demand demand.csv --replay ann",
  )
  expect result == CommandResult { stdout }
}

test "terminals that look ahead are dropped for the usual causes" {
  stdout = """
    Beam capacity ran out in 00:02:00
    satellites                2
    slots per satellite       1
    terminals                 4
    handovers                 0
    terminals dropped         2
      with no free slot       1
      with none in view       1
    availability         50.00%

    Hours
    hour      peak active  dropped  no free slot  availability
    00:00:00            4        2             1        50.00%

    Worst minutes
    minute    dropped  no free slot
    00:00:00        2             1
    00:01:00        2             1

    Handovers per satellite
    satellite  in  out  peak slots
    first       0    0           1
    slow        0    0           1

    Dropped terminals
    terminal  drops  no free slot  none in view
    cat           1      00:02:00             -
    far           1             -      00:02:00

    """

  files = [orbits("first,1200,0,0,-2\n{slow}"), terminals("ann,0,0\nbob,0,0\ncat,0,0\nfar,80,0\n")]
  result = run_tool(files, "--slots 1 --duration 2m --step 1m --min-stay 2m")
  expect result == CommandResult { stdout }
}

test "if the lasting satellites are full, a terminal takes a short-lived one and keeps it" {
  stdout = """
    00:00:00  connected to fast at 66.1°
    00:03:00  handed over from fast to slow at 67.0°
    00:05:00  end of the run

    """

  files = [orbits(fast + slow), terminals("ann,0,0\nbob,0,0\n"), demand("ann,00:00,00:01\n")]
  result = run_tool(files, "--slots 1 --duration 5m --min-stay 3m --demand demand.csv --replay bob")
  expect result == CommandResult { stdout }
}

test "if every satellite is lasting, or none is, --min-stay changes nothing" {
  options = "--step 1m --slots 1 --duration 8m {each("", "--replay ann", "--replay bob")}"
  result = run_tool(pass, "{options} --min-stay {each("1s", "1h", "3600s")}")
  expect result.exit_code == 0 and result == run_tool(pass, options)
}

test "a run that ends before the busy hours says that it missed them" {
  stdout = """
    Beam capacity held in 01:00:00
    Warning: the run missed the peak of demand, 3 active at 18:30:00
    satellites                 1
    slots per satellite        1
    terminals                  4
    handovers                  0
    terminals dropped          0
      with no free slot        0
      with none in view        0
    availability         100.00%

    Hours
    hour      peak active  dropped  no free slot  availability
    00:00:00            1        0             0       100.00%

    Worst minutes
    none

    Handovers per satellite
    satellite  in  out  peak slots
    high        0    0           1

    Dropped terminals
    none

    """

  files = [
    orbits(high),
    terminals("ship,10,0\noffice,10,0\nhome,10,0\nshop,10,0\n"),
    demand(
      "shop,21:00,22:00\noffice,08:00,17:00\nhome,17:00,23:00\nhome,18:00,20:00\nshop,18:30,19:00\n"
    ),
  ]

  expect run_tool(files, "--slots 1 --demand demand.csv") == CommandResult { stdout }
}

test "a run that steps over the peak says that it missed it, even if capacity ran out" {
  stdout = """
    Beam capacity ran out in 02:00:00
    Warning: the run missed the peak of demand, 2 active at 00:05:30
    satellites               1
    slots per satellite      0
    terminals                2
    handovers                0
    terminals dropped        1
      with no free slot      1
      with none in view      0
    availability         0.00%

    Hours
    hour      peak active  dropped  no free slot  availability
    00:00:00            1        1             1         0.00%
    01:00:00            0        0             0             -

    Worst minutes
    minute    dropped  no free slot
    00:00:00        1             1

    Handovers per satellite
    satellite  in  out  peak slots
    high        0    0           0

    Dropped terminals
    terminal  drops  no free slot  none in view
    night         1      01:00:00             -

    """

  files = [
    orbits(high),
    terminals("ann,10,0\nnight,10,0\n"),
    demand("ann,0:05:30,0:55\nnight,22:00,00:30\n"),
  ]

  result = run_tool(files, "--slots 0 --duration 2h --step 1h --demand demand.csv")
  expect result == CommandResult { stdout }
}

test "there's no warning if some step has as many active terminals as the peak" {
  stdout = """
    Beam capacity held in 01:00:00
    satellites                 1
    slots per satellite        2
    terminals                  3
    handovers                  0
    terminals dropped          0
      with no free slot        0
      with none in view        0
    availability         100.00%

    Hours
    hour      peak active  dropped  no free slot  availability
    00:00:00            2        0             0       100.00%

    Worst minutes
    none

    Handovers per satellite
    satellite  in  out  peak slots
    high        0    0           2

    Dropped terminals
    none

    """

  files = [
    orbits(high),
    terminals("ship,10,0\nearly,10,0\nlate,10,0\n"),
    demand("ship,00:00,12:00\nship,12:00,24:00\nearly,00:25,00:35\nlate,18:00,19:00\n"),
  ]

  expect run_tool(files, "--slots 2 --step 10m --demand demand.csv") == CommandResult { stdout }
}

test "a second --demand is refused, and doesn't replace the first" {
  files = [
    orbits(high),
    terminals("office,10,0\nhome,10,0\n"),
    demand("office,08:00,17:00\n", name: "offices.csv"),
    demand("home,17:00,23:00\n", name: "homes.csv"),
  ]

  result = run_tool(files, "--slots 1 --demand offices.csv --demand homes.csv")
  expect result.exit_code == 2 and result.stdout == "" and result.stderr.contains("--demand")
}

test "any option that's given twice is refused by name, even with the same value" {
  options = [
    ("--slots", "1"),
    ("--min-elevation", "25"),
    ("--demand", "demand.csv"),
    ("--duration", "1m"),
    ("--step", "10s"),
    ("--min-stay", "1m"),
    ("--worst", "10"),
    ("--replay", "ann"),
  ]

  command = "orbits.csv terminals.csv " + options.map(((name, value)) => "{name} {value}").join(" ")
  (name, value) = options[each(0..options.size)]
  with_files(pass + [demand("ann,0:00,1:00\n")], () => {
    expect run_command(command).exit_code == 0
    result = run_command("{command} {name}{each(" ", "=")}{value}")
    expect result.exit_code == 2 and result.stdout == ""
    expect result.stderr.contains("{name} was given twice")
  })
}

test "of two equally high satellites, the earlier in the file is taken" {
  stdout = "00:00:00  connected to y at 41.0°\n00:00:10  end of the run\n"

  // The first is x's mirror image, and the second is its own orbit.
  satellites = "{each("y,550,53,180,175", "y,550,53,0,355")}\nx,550,53,0,-5\n"
  files = [orbits(satellites), terminals("ann,0,0\n")]
  expect run_tool(files, "--slots 1 --duration 10s --replay ann") == CommandResult { stdout }
}

test "a satellite that's only a little lower doesn't tie" {
  stdout = "00:00:00  connected to x at 41.0°\n00:00:10  end of the run\n"
  files = [
    orbits("lower,550,53,0,-5.00001\ny,550,53,0,355\nx,550,53,0,-5\n"),
    terminals("ann,0,0\nbob,0,0\n"),
  ]

  expect run_tool(files, "--slots 1 --duration 10s --replay bob") == CommandResult { stdout }
}

test "names that differ only by a direction mark are refused as a repeat" {
  stderr = "handover: terminals.csv: name: ann is used on line 2, and again on line 3\n"
  files = [orbits(high), terminals("ann,10,0\nann\u{200e},80,0\n")]
  result = run_tool(files, "--slots 1 --duration 10s")
  expect result == CommandResult { exit_code: 2, stderr }
}

test "a name with a direction mark can be given without it" {
  stdout = """
    00:00:00  idle
    00:01:00  connected to high at 78.2°
    00:02:00  idle, released high
    00:03:00  end of the run

    """

  files = [
    orbits("hi\u{61c}gh,35793,0,0,0\n"),
    terminals("ann\u{200e},10,0\n"),
    demand("\u{200f}ann,00:01,00:02\n"),
  ]

  result = run_tool(files, "--slots 1 --duration 3m --demand demand.csv --replay ann")
  expect result == CommandResult { stdout }
}

// Returns the name with up to two direction marks in each of its gaps, and at each end.
fn with_marks(name: Str, edit rng: random.Rng) -> Text {
  var marked = ""
  for index in 0..=name.size {
    for _ in 0..rng.below(3) {
      marked.add(["\u{61c}", "\u{200e}", "\u{200f}"][rng.below(3)])
    }

    if index < name.size { marked.push_char(Char(name[index])) }
  }

  marked
}

// Everywhere that a name can be written, and a name that's accepted there.
table Place        | usual_name: Str {
  first_satellite  | "a"
  second_satellite | "b"
  first_terminal   | "a"
  second_terminal  | "b"
  demand_row       | "a"
  replay_option    | "b"
}

fn usual_names() -> Map<Place, Text> {
  Map<Place, Text>.of(Place.all, place => (place, place.usual_name))
}

fn files_with(names: Map<Place, Text>) -> List<File> {
  [
    orbits("{names[:first_satellite]},35793,0,0,0\n{names[:second_satellite]},35793,0,0,9\n"),
    terminals("{names[:first_terminal]},10,0\n{names[:second_terminal]},80,0\n"),
    demand("{names[:demand_row]},0:00,0:01\n"),
  ]
}

const two_steps = "--slots 1 --duration 2m --step 1m --demand demand.csv"

fn report_with(names: Map<Place, Text>) -> CommandResult { run_tool(files_with(names), two_steps) }

fn replay_with(names: Map<Place, Text>) -> CommandResult {
  run_tool(files_with(names), "{two_steps} --replay={names[:replay_option]}")
}

// In a file, the spaces around a name aren't part of it.
const spellings: List<Text> = ["a", "b", "a b", " a", "b\t ", " ", ""]

test "direction marks in names change nothing that's printed, and nothing that's refused" (
  seed: u64,
) {
  // It starts from names that are accepted, and changes one, which may then be blank or repeated.
  var rng = random.new(seed), names = usual_names(), marked = Map<Place, Text>()
  in_files = Place.all.filter(place => place is not :replay_option)
  names[in_files[rng.below(in_files.size)]] = spellings[rng.below(spellings.size)]
  names[:replay_option] = ["a", "b", "b", ""][rng.below(4)]
  for place, name in names { marked[place] = with_marks(name, edit rng) }

  expect report_with(marked) == report_with(names)
  expect replay_with(marked) == replay_with(names)
}

test "a name with nothing but direction marks is refused as blank, wherever it is" {
  var names = usual_names()
  names[each(Place.all)] = "\u{200e}\u{61c}\u{200f}"
  result = replay_with(names)
  expect result.exit_code == 2 and result.stdout == "" and result.stderr.contains("can't be blank")
}
