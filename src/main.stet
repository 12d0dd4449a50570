// handover ORBITS TERMINALS --slots N --min-elevation DEGREES
//
// Reads the command line and the files, runs the simulation and prints what it found.
import cli
import io
import system
import ./beams { Beams }
import ./handover
import ./input { WrittenName }
import ./replay
import ./report
import ./simulation { MinStay, Scenario, Seconds, Terminal }
import ./sky { MinElevation }
import ./slots

// There's no way to get or lose a slot that goes around the rules on the functions named here.
claim never uses Beams.move except [simulation.run_step]
claim never uses slots.SlotTable.move except [Beams.move]
claim never uses Beams.release except [handover.claim_slot, simulation.release_idle]
claim never uses simulation.release_idle except [simulation.run_step]
claim never uses slots.SlotTable.release except [Beams.move, Beams.release]

// Simulates terminals handing over between satellites, and reports whether the beam slots suffice.
data Options {
  orbits: cli.File,             // CSV with name, altitude_km, inclination_deg, node_deg, phase_deg
  terminals: cli.File,          // CSV with name, latitude_deg, longitude_deg
  slots: Size,                  // beam slots on each satellite
  min_elevation: MinElevation,  // how far above the horizon a satellite has to be
  demand: cli.File?,            // CSV with terminal, from, until: each terminal's daily hours
  duration: Seconds = 1h,       // how much time to simulate
  step: Seconds = 10s,          // the time between steps
  min_stay: MinStay?,           // prefer satellites that will be in view this much later (1s to 1h)
  worst: MinuteCount = 10,      // how many of the worst minutes to list
  replay: WrittenName?,         // print this terminal's history in place of the report
}

type MinuteCount = Int where it >= 1

Options is cli.Cli {
  orbits as "ORBITS",
  terminals as "TERMINALS",
  min_elevation as "--min-elevation DEGREES",
  min_stay as "--min-stay TIME",
  demand as "--demand FILE",
  replay as "--replay TERMINAL"
}

// The ways that a run can fail. Each one holds the message for the user.
type Failure = bad_input(Text) | write_failed(Text)

fn read_file<T: Owned>(file: cli.File, parse: fn(Str) -> T fails input.Invalid) -> T {
  text = io.read_text(file.path()) catch e { fail Failure.bad_input(e.unquoted()) }
  parse(text) catch e { fail Failure.bad_input("{file.text()}: {e.message}") }
}

fn read_terminals(options: Options) -> List<Terminal> {
  terminals = read_file(options.terminals, input.parse_terminals)
  demand = options.demand else return terminals
  read_file(demand, text => input.parse_demand(text, terminals))
}

fn run(options: Options) {
  // The report and the replay both keep to the limits that the planner gave.
  claim before simulation.run_step(scenario, _, _) {
    identical(scenario.min_elevation_deg, options.min_elevation)
      and scenario.min_stay == options.min_stay
  }

  claim before slots.SlotTable.new(_, _, slots_per_satellite) {
    slots_per_satellite == options.slots
  }

  scenario = Scenario {
    satellites: read_file(options.orbits, input.parse_satellites),
    terminals: read_terminals(options),
    slots_per_satellite: options.slots,
    min_elevation_deg: options.min_elevation,
    duration: options.duration,
    step: options.step,
    min_stay: options.min_stay,
  }

  output = if options.replay is some(written) {
    name = input.without_marks(written)
    terminal = scenario.terminals.find_where(each => each.name == name)
      else fail Failure.bad_input("{options.terminals.text()} has no terminal named {name}")
    replay.history(scenario, terminal)
  } else {
    report.report(scenario, options.worst)
  }

  io.with_stdout(printer => printer(output)) catch e {
    fail Failure.write_failed("the output is incomplete: {e.text()}")
  }
}

// Prints the message on standard error, with any control characters escaped, and returns the code.
fn report_error(exit_code: u8, message: Str) -> u8 {
  io.report(exit_code, "handover: {system.unquoted_line(message)}")
}

fn main() -> u8 {
  options = cli.read<Options>("handover", reject_repeats: true) catch e { return cli.report(e) }
  run(options) catch failure {
    return match failure {
      :bad_input(message) => report_error(2, message)
      :write_failed(message) => report_error(3, message)
    }
  }

  0
}
