// These tests run the real main on a simulated machine.
import random
import server/scenarios { CommandResult, run_command, start_command }
import ./command/tool {
  File, demand, high, orbits, pass, pass_satellites, pass_terminals, run_tool, terminals,
  usual_arguments, with_files,
}

with scenarios

test "by default a run lasts an hour, in steps of 10 s, and lists ten minutes" {
  result = run_tool(pass, "--slots 1")
  expect result.exit_code == 0
  expect result == run_tool(pass, "--slots 1 --duration 1h --step 10s --worst 10")
}

test "a name can't send control characters to the screen" {
  files = [orbits(pass_satellites.replace("A,", "A\u{1b}[2J,")), terminals(pass_terminals)]
  output = run_tool(files, "--step 1m --slots 1 {each("--worst 1", "--replay ann")}").stdout
  expect output.contains("[2J") and not output.contains("\u{1b}")
}

test "a file that's missing or wrong is named, and the exit code is 2" {
  with_files(pass, () => {
    expect run_command("orbits.csv x --slots 1 --min-elevation 25")
      == CommandResult { exit_code: 2, stderr: "handover: x: no such file or folder\n" }
  })

  files = [orbits(pass_satellites), terminals("{pass_terminals}\ncat,91,0")]
  stderr = "handover: terminals.csv: latitude_deg: must be from -90 to 90, on line 5\n"
  expect run_tool(files, "--step 1m --slots 1") == CommandResult { exit_code: 2, stderr }
}

test "an option that's missing or out of range is named, and the exit code is 2" {
  (options, culprit) = each(
    ("--min-elevation 25", "--slots"),
    ("--slots 1", "--min-elevation"),
    ("--slots -1 --min-elevation 25", "--slots"),
    ("--slots 1 --min-elevation -1", "--min-elevation"),
    ("--slots 1 --min-elevation 91", "--min-elevation"),
    ("--slots 1 --min-elevation NaN", "--min-elevation"),
    ("--slots 1 --min-elevation 25 --step 0s", "--step"),
    ("--slots 1 --min-elevation 25 --step 1.5s", "--step"),
    ("--slots 1 --min-elevation 25 --duration 0s", "--duration"),
    ("--slots 1 --min-elevation 25 --worst 0", "--worst"),
    ("--slots 1 --min-elevation 25 --min-stay 0s", "--min-stay"),
    ("--slots 1 --min-elevation 25 --min-stay 3601s", "--min-stay"),
    ("--slots 1 --min-elevation 25 --min-stay 1.5s", "--min-stay"),
    ("--slots 1 --min-elevation 25 --min-stay -1m", "--min-stay"),
    ("--slots 1 --min-elevation 25 --min-stay 180", "--min-stay"),
    ("--slots 1 --min-elevation 25 --min-stay soon", "--min-stay"),
  )

  with_files(pass, () => {
    result = run_command("orbits.csv terminals.csv {options}")
    expect result.exit_code == 2 and result.stdout == "" and result.stderr.contains(culprit)
  })
}

test "a reader that goes away ends the tool with 141" {
  with_files(pass, () => {
    process = start_command("{usual_arguments} --step 1m --slots 1")
    process.close_output()
    expect process.wait_for_exit(1m) == 141
  })
}

test "a wrong demand file is refused, with its name, the line and the value" {
  (windows, message) = each(
    ("home,18:00,23:00\nhoem,06:00,07:00\n", `terminal: "hoem" isn't a terminal's name, on line 3`),
    ("home,18:00,18:00:00\n", `until: "18:00:00" is the same time as from, "18:00", on line 2`),
    ("home,6:00,7pm\n", `until: "7pm" isn't HH:MM or HH:MM:SS, from 00:00 to 24:00, on line 2`),
    ("", "expected a header and at least one row"),
  )

  files = [orbits(high), terminals("home,10,0\n"), demand(windows)]
  result = run_tool(files, "--slots 1 --duration 1h --step 10m --demand demand.csv")
  expect result == CommandResult { exit_code: 2, stderr: "handover: demand.csv: {message}\n" }
}

// From longitude 0, the first is rising, and sets between 2:58 and 2:59. The second is already
// setting, but stays in view for much longer.
const fast = "fast,550,0,0,-2\n"
const slow = "slow,8000,0,0,10\n"

test "a satellite that only just lasts is chosen as usual, and kept until it sets" {
  stdout = """
    00:00:00  connected to fast at 66.1°
    00:03:00  handed over from fast to slow at 67.0°
    00:05:00  end of the run

    """

  files = [orbits(fast + slow), terminals("ann,0,0\n")]
  result = run_tool(files, "--slots 1 --duration 5m --step 10s --min-stay 178s --replay ann")
  expect result == CommandResult { stdout }
}

test "a satellite that sets a second too soon is avoided, though the run ends before that" {
  stdout = """
    00:00:00  connected to slow at 72.2°
    00:01:00  end of the run

    """

  files = [orbits(fast + slow), terminals("ann,0,0\n")]
  result = run_tool(files, "--slots 1 --duration 1m --step 10s --min-stay 179s --replay ann")
  expect result == CommandResult { stdout }
}

test "a handover avoids a short-lived satellite" {
  stdout = """
    00:00:00  connected to first at 77.5°
    00:05:50  handed over from first to slow at 62.2°
    00:10:00  end of the run

    """

  files = [orbits("first,1200,0,0,-2\nbrief,550,0,0,-20\n{slow}"), terminals("ann,0,0\n")]
  result = run_tool(files, "--slots 1 --duration 10m --step 10s --min-stay 4m --replay ann")
  expect result == CommandResult { stdout }
}

test "if the best lasting satellite is full, the next lasting one is taken" {
  stdout = """
    Beam capacity held in 00:02:00
    satellites                 3
    slots per satellite        1
    terminals                  2
    handovers                  0
    terminals dropped          0
      with no free slot        0
      with none in view        0
    availability         100.00%

    Hours
    hour      peak active  dropped  no free slot  availability
    00:00:00            2        0             0       100.00%

    Worst minutes
    none

    Handovers per satellite
    satellite  in  out  peak slots
    fast        0    0           0
    mid         0    0           1
    slow        0    0           1

    Dropped terminals
    none

    """

  files = [orbits("{fast}mid,1200,0,0,-12\n{slow}"), terminals("ann,0,0\nbob,0,0\n")]
  result = run_tool(files, "--slots 1 --duration 2m --step 1m --min-stay 4m")
  expect result == CommandResult { stdout }
}

test "a terminal looks ahead past the end of its window" {
  stdout = """
    00:00:00  idle
    00:01:00  connected to slow at 70.5°
    00:02:00  idle, released slow
    00:03:00  end of the run

    """

  files = [orbits(fast + slow), terminals("ann,0,0\n"), demand("ann,00:01,00:02\n")]
  result = run_tool(
    files,
    "--slots 1 --duration 3m --step 10s --min-stay 3m --demand demand.csv --replay ann",
  )
  expect result == CommandResult { stdout }
}

test "terminals that look ahead are dropped for the usual causes" {
  stdout = """
    Beam capacity ran out in 00:02:00
    satellites                2
    slots per satellite       1
    terminals                 4
    handovers                 0
    terminals dropped         2
      with no free slot       1
      with none in view       1
    availability         50.00%

    Hours
    hour      peak active  dropped  no free slot  availability
    00:00:00            4        2             1        50.00%

    Worst minutes
    minute    dropped  no free slot
    00:00:00        2             1
    00:01:00        2             1

    Handovers per satellite
    satellite  in  out  peak slots
    first       0    0           1
    slow        0    0           1

    Dropped terminals
    terminal  drops  no free slot  none in view
    cat           1      00:02:00             -
    far           1             -      00:02:00

    """

  files = [orbits("first,1200,0,0,-2\n{slow}"), terminals("ann,0,0\nbob,0,0\ncat,0,0\nfar,80,0\n")]
  result = run_tool(files, "--slots 1 --duration 2m --step 1m --min-stay 2m")
  expect result == CommandResult { stdout }
}

test "if the lasting satellites are full, a terminal takes a short-lived one and keeps it" {
  stdout = """
    00:00:00  connected to fast at 66.1°
    00:03:00  handed over from fast to slow at 67.0°
    00:05:00  end of the run

    """

  files = [orbits(fast + slow), terminals("ann,0,0\nbob,0,0\n"), demand("ann,00:00,00:01\n")]
  result = run_tool(files, "--slots 1 --duration 5m --min-stay 3m --demand demand.csv --replay bob")
  expect result == CommandResult { stdout }
}

test "if every satellite is lasting, or none is, --min-stay changes nothing" {
  options = "--step 1m --slots 1 --duration 8m {each("", "--replay ann", "--replay bob")}"
  result = run_tool(pass, "{options} --min-stay {each("1s", "1h", "3600s")}")
  expect result.exit_code == 0 and result == run_tool(pass, options)
}

test "a second --demand is refused, and doesn't replace the first" {
  files = [
    orbits(high),
    terminals("office,10,0\nhome,10,0\n"),
    demand("office,08:00,17:00\n", name: "offices.csv"),
    demand("home,17:00,23:00\n", name: "homes.csv"),
  ]

  result = run_tool(files, "--slots 1 --demand offices.csv --demand homes.csv")
  expect result.exit_code == 2 and result.stdout == "" and result.stderr.contains("--demand")
}

test "any option that's given twice is refused by name, even with the same value" {
  options = [
    ("--slots", "1"),
    ("--min-elevation", "25"),
    ("--demand", "demand.csv"),
    ("--duration", "1m"),
    ("--step", "10s"),
    ("--min-stay", "1m"),
    ("--worst", "10"),
    ("--replay", "ann"),
  ]

  command = "orbits.csv terminals.csv " + options.map(((name, value)) => "{name} {value}").join(" ")
  (name, value) = options[each(0..options.size)]
  with_files(pass + [demand("ann,0:00,1:00\n")], () => {
    expect run_command(command).exit_code == 0
    result = run_command("{command} {name}{each(" ", "=")}{value}")
    expect result.exit_code == 2 and result.stdout == ""
    expect result.stderr.contains("{name} was given twice")
  })
}

test "of two equally high satellites, the earlier in the file is taken" {
  stdout = "00:00:00  connected to y at 41.0°\n00:00:10  end of the run\n"

  // The first is x's mirror image, and the second is its own orbit.
  satellites = "{each("y,550,53,180,175", "y,550,53,0,355")}\nx,550,53,0,-5\n"
  files = [orbits(satellites), terminals("ann,0,0\n")]
  expect run_tool(files, "--slots 1 --duration 10s --replay ann") == CommandResult { stdout }
}

test "a satellite that's only a little lower doesn't tie" {
  stdout = "00:00:00  connected to x at 41.0°\n00:00:10  end of the run\n"
  files = [
    orbits("lower,550,53,0,-5.00001\ny,550,53,0,355\nx,550,53,0,-5\n"),
    terminals("ann,0,0\nbob,0,0\n"),
  ]

  expect run_tool(files, "--slots 1 --duration 10s --replay bob") == CommandResult { stdout }
}

test "names that differ only by a direction mark are refused as a repeat" {
  stderr = "handover: terminals.csv: name: ann is used on line 2, and again on line 3\n"
  files = [orbits(high), terminals("ann,10,0\nann\u{200e},80,0\n")]
  result = run_tool(files, "--slots 1 --duration 10s")
  expect result == CommandResult { exit_code: 2, stderr }
}

test "a name with a direction mark can be given without it" {
  stdout = """
    00:00:00  idle
    00:01:00  connected to high at 78.2°
    00:02:00  idle, released high
    00:03:00  end of the run

    """

  files = [
    orbits("hi\u{61c}gh,35793,0,0,0\n"),
    terminals("ann\u{200e},10,0\n"),
    demand("\u{200f}ann,00:01,00:02\n"),
  ]

  result = run_tool(files, "--slots 1 --duration 3m --demand demand.csv --replay ann")
  expect result == CommandResult { stdout }
}

// Returns the name with up to two direction marks in each of its gaps, and at each end.
fn with_marks(name: Str, edit rng: random.Rng) -> Text {
  var marked = ""
  for index in 0..=name.size {
    for _ in 0..rng.below(3) {
      marked.add(["\u{61c}", "\u{200e}", "\u{200f}"][rng.below(3)])
    }

    if index < name.size { marked.push_char(Char(name[index])) }
  }

  marked
}

// Everywhere that a name can be written, and a name that's accepted there.
table Place        | usual_name: Str {
  first_satellite  | "a"
  second_satellite | "b"
  first_terminal   | "a"
  second_terminal  | "b"
  demand_row       | "a"
  replay_option    | "b"
}

fn usual_names() -> Map<Place, Text> {
  Map<Place, Text>.of(Place.all, place => (place, place.usual_name))
}

fn files_with(names: Map<Place, Text>) -> List<File> {
  [
    orbits("{names[:first_satellite]},35793,0,0,0\n{names[:second_satellite]},35793,0,0,9\n"),
    terminals("{names[:first_terminal]},10,0\n{names[:second_terminal]},80,0\n"),
    demand("{names[:demand_row]},0:00,0:01\n"),
  ]
}

const two_steps = "--slots 1 --duration 2m --step 1m --demand demand.csv"

fn report_with(names: Map<Place, Text>) -> CommandResult { run_tool(files_with(names), two_steps) }

fn replay_with(names: Map<Place, Text>) -> CommandResult {
  run_tool(files_with(names), "{two_steps} --replay={names[:replay_option]}")
}

// In a file, the spaces around a name aren't part of it.
const spellings: List<Text> = ["a", "b", "a b", " a", "b\t ", " ", ""]

test "direction marks in names change nothing that's printed, and nothing that's refused" (
  seed: u64,
) {
  // It starts from names that are accepted, and changes one, which may then be blank or repeated.
  var rng = random.new(seed), names = usual_names(), marked = Map<Place, Text>()
  in_files = Place.all.filter(place => place is not :replay_option)
  names[in_files[rng.below(in_files.size)]] = spellings[rng.below(spellings.size)]
  names[:replay_option] = ["a", "b", "b", ""][rng.below(4)]
  for place, name in names { marked[place] = with_marks(name, edit rng) }

  expect report_with(marked) == report_with(names)
  expect replay_with(marked) == replay_with(names)
}

test "a name with nothing but direction marks is refused as blank, wherever it is" {
  var names = usual_names()
  names[each(Place.all)] = "\u{200e}\u{61c}\u{200f}"
  result = replay_with(names)
  expect result.exit_code == 2 and result.stdout == "" and result.stderr.contains("can't be blank")
}
