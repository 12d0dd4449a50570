// Names with control characters or direction marks.
import random
import server/scenarios { CommandResult }
import ./tool { File, demand, high, orbits, pass_satellites, pass_terminals, run_tool, terminals }

with scenarios

// Returns the name with up to two direction marks in each of its gaps, and at each end.
fn with_marks(name: Str, edit rng: random.Rng) -> Text {
  var marked = ""
  for index in 0..=name.size {
    for _ in 0..rng.below(3) {
      marked.add(["\u{61c}", "\u{200e}", "\u{200f}"][rng.below(3)])
    }

    if index < name.size { marked.push_char(Char(name[index])) }
  }

  marked
}

// Everywhere that a name can be written, and a name that's accepted there.
table Place        | usual_name: Str {
  first_satellite  | "a"
  second_satellite | "b"
  first_terminal   | "a"
  second_terminal  | "b"
  demand_row       | "a"
  replay_option    | "b"
}

fn usual_names() -> Map<Place, Text> {
  Map<Place, Text>.of(Place.all, place => (place, place.usual_name))
}

fn files_with(names: Map<Place, Text>) -> List<File> {
  [
    orbits("{names[:first_satellite]},35793,0,0,0\n{names[:second_satellite]},35793,0,0,9\n"),
    terminals("{names[:first_terminal]},10,0\n{names[:second_terminal]},80,0\n"),
    demand("{names[:demand_row]},0:00,0:01\n"),
  ]
}

const two_steps = "--slots 1 --duration 2m --step 1m --demand demand.csv"

fn report_with(names: Map<Place, Text>) -> CommandResult { run_tool(files_with(names), two_steps) }

fn replay_with(names: Map<Place, Text>) -> CommandResult {
  run_tool(files_with(names), "{two_steps} --replay={names[:replay_option]}")
}

// In a file, the spaces around a name aren't part of it.
const spellings: List<Text> = ["a", "b", "a b", " a", "b\t ", " ", ""]

test "a name can't send control characters to the screen" {
  files = [orbits(pass_satellites.replace("A,", "A\u{1b}[2J,")), terminals(pass_terminals)]
  output = run_tool(files, "--step 1m --slots 1 {each("--worst 1", "--replay ann")}").stdout
  expect output.contains("[2J") and not output.contains("\u{1b}")
}

test "names that differ only by a direction mark are refused as a repeat" {
  stderr = "handover: terminals.csv: name: ann is used on line 2, and again on line 3\n"
  files = [orbits(high), terminals("ann,10,0\nann\u{200e},80,0\n")]
  result = run_tool(files, "--slots 1 --duration 10s")
  expect result == CommandResult { exit_code: 2, stderr }
}

test "a name with a direction mark can be given without it" {
  stdout = """
    00:00:00  idle
    00:01:00  connected to high at 78.2°
    00:02:00  idle, released high
    00:03:00  end of the run

    """

  files = [
    orbits("hi\u{61c}gh,35793,0,0,0\n"),
    terminals("ann\u{200e},10,0\n"),
    demand("\u{200f}ann,00:01,00:02\n"),
  ]

  result = run_tool(files, "--slots 1 --duration 3m --demand demand.csv --replay ann")
  expect result == CommandResult { stdout }
}

test "direction marks in names change nothing that's printed, and nothing that's refused" (
  seed: u64,
) {
  // It starts from names that are accepted, and changes one, which may then be blank or repeated.
  var rng = random.new(seed), names = usual_names(), marked = Map<Place, Text>()
  in_files = Place.all.filter(place => place is not :replay_option)
  names[in_files[rng.below(in_files.size)]] = spellings[rng.below(spellings.size)]
  names[:replay_option] = ["a", "b", "b", ""][rng.below(4)]
  for place, name in names { marked[place] = with_marks(name, edit rng) }

  expect report_with(marked) == report_with(names)
  expect replay_with(marked) == replay_with(names)
}

test "a name with nothing but direction marks is refused as blank, wherever it is" {
  var names = usual_names()
  names[each(Place.all)] = "\u{200e}\u{61c}\u{200f}"
  result = replay_with(names)
  expect result.exit_code == 2 and result.stdout == "" and result.stderr.contains("can't be blank")
}

test "a quoted name can hold a comma and marks, in files with any order of columns" {
  stdout = """
    00:00:00  connected to high at 78.2°
    00:01:00  end of the run

    """

  files = [
    File {
      name: "orbits.csv",
      text: "phase_deg,name,owner,node_deg,inclination_deg,altitude_km\r\n0, high ,us,0,0,35793\r\n",
    },
    File {
      name: "terminals.csv",
      text: "longitude_deg,latitude_deg,name\r\n\r\n0,10,\"\u{200e} Lee, Ann\"\r\n",
    },
  ]

  result = run_tool(files, "--slots 1 --duration 1m --step 10s --replay 'Lee,\u{200f} Ann'")
  expect result == CommandResult { stdout }
}

test "the spaces around a name in --replay are part of it" {
  files = [orbits(high), terminals("ann,10,0\n")]
  result = run_tool(files, "--slots 1 --replay ' ann'")
  expect result.exit_code == 2 and result.stdout == "" and result.stderr.contains("terminals.csv")
}

test "a row of demand whose name is only marks is refused as blank" {
  files = [orbits(high), terminals("ann,10,0\n"), demand("\u{200e}\u{61c},08:00,09:00\n")]
  result = run_tool(files, "--slots 1 --demand demand.csv")
  expect result.exit_code == 2 and result.stdout == "" and result.stderr.contains("blank")
}
