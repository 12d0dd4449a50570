// The tests in this folder run the real main on a simulated machine, and each file has one subject.
// This one has the way that they all give it files, and the inputs that several of them share.
import server/scenarios { CommandResult, run_command }
import ../main

pub data File { name: Text, text: Text }

pub fn orbits(rows: Str) -> File {
  File { name: "orbits.csv", text: "name,altitude_km,inclination_deg,node_deg,phase_deg\n{rows}" }
}

pub fn terminals(rows: Str) -> File {
  File { name: "terminals.csv", text: "name,latitude_deg,longitude_deg\n{rows}" }
}

pub fn demand(rows: Str, name: Str = "demand.csv") -> File {
  File { name, text: "terminal,from,until\n{rows}" }
}

// Plays the scene on a new machine that has just these files.
pub fn with_files(files: [File], scene: fn()) {
  contents = files.map(file => (file.name[..], file.text.bytes))
  scenarios.run(main.main, autostart: false, files: contents, scene)
}

pub const usual_arguments = "orbits.csv terminals.csv --min-elevation 25"

// Runs the tool on these files, with the usual arguments and then these options.
pub fn run_tool(files: [File], options: Str) -> CommandResult {
  var result = CommandResult {}
  with_files(files, () => { result = run_command("{usual_arguments} {options}") })
  result
}

// This satellite stays over longitude 0.
pub const high = "high,35793,0,0,0\n"

// These move east along the equator at 3.52° a minute, and are above 25° from the ground within
// 8.46° of them. So from longitude 0, A is in view until 2:24, B from 1:52 to 6:40, and C from 2:09
// to 6:57.
pub const pass_satellites = "A,550,0,0,0\nB,550,0,0,-15\nC,550,0,0,-16"
pub const pass_terminals = "pole,90,0\nann,0,0\nbob,0,0"
pub const pass: List<File> = [orbits(pass_satellites), terminals(pass_terminals)]
