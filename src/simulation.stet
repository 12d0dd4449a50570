// Runs a scenario, one step of time after another.
import parallel
import ./beams { Beams, LockedTable }
import ./demand { Status, Window }
import ./groups
import ./handover { Event, Request }
import ./sky { MinElevation, Orbit, Site, Sky }
import ./slots { SlotTable }

pub type Seconds = Duration
  where it >= 1s and it.round_down(1s) == it, "must be a whole number of seconds, and at least 1s"

pub data Satellite { name: Text, orbit: Orbit }
pub data Terminal { name: Text, site: Site, windows: List<Window> = [] }

pub data Scenario {
  satellites: List<Satellite>,
  terminals: List<Terminal>,
  slots_per_satellite: Size,
  min_elevation_deg: MinElevation,
  duration: Seconds,
  step: Seconds,
}

// What happened at one time. A terminal that kept its slot, or stayed idle, has no event.
pub data Step {
  time: Duration,
  length: Duration,  // The time until the next step, or until the run ends.
  sky: Sky,
  statuses: List<Status>,  // One for each terminal.
  events: List<Event>,
  occupied: List<Size>,  // Each satellite's slots in use, once the step is settled.
}

// Runs the scenario from a start with no terminal connected, and passes each step to `observe`.
pub fn run(scenario: Scenario, observe: fn(Step)) {
  with Beams = empty_table(scenario) { run_steps(scenario, observe) }
}

fn empty_table(scenario: Scenario) -> LockedTable {
  table = SlotTable(scenario.satellites.size, scenario.terminals.size, scenario.slots_per_satellite)
  LockedTable { table }
}

fn run_steps(scenario: Scenario, observe: fn(Step)) {
  var dropped_at = List<Duration>.filled(scenario.terminals.size, 0s), time = 0s
  while time < scenario.duration {
    step = run_step(scenario, time, dropped_at)
    for event in step.events {
      if event.outcome is :lost(_, _) { dropped_at[event.terminal] = time }
    }

    for terminal, status in step.statuses {
      if status is :newly_active { dropped_at[terminal] = time }
    }

    observe(step)
    time += step.length
  }
}

// Lets every terminal that needs a slot at this time try for one. `dropped_at` says when each last
// lost its slot or became active.
fn run_step(scenario: Scenario, time: Duration, dropped_at: [Duration]) -> Step {
  claim result.time == time

  // A terminal only tries for a slot on a satellite that's above the minimum elevation.
  claim before Beams.move(terminal, satellites) {
    every satellite in satellites { scenario.is_above_minimum(terminal, satellite, time) }
  }

  // It tries every satellite in view, and only if it isn't on one of them already.
  claim before Beams.move(terminal, satellites) {
    every satellite in 0..scenario.satellites.size {
      if scenario.is_in_view(terminal, satellite, time) { satellites.has(satellite) }
    }
  }

  claim before Beams.move(terminal, _) {
    any Beams.snapshot() returned table { not scenario.can_stay(table, terminal, time) }
  }

  // Each slot or drop that's reported is what the table answered.
  claim every event in result.events { handover.is_borne_out(event) }

  // No terminal is left out. It can stay where it is, or gets a slot, or is reported as dropped.
  claim every Beams.release(terminal) returned _ { handover.has_loss(result.events, terminal) }
  claim any Beams.snapshot() returned table {
    every terminal in 0..scenario.terminals.size {
      scenario.can_stay(table, terminal, time) or handover.has_ending(result.events, terminal)
    }
  }

  orbits = scenario.satellites.map(satellite => satellite.orbit)
  sky = Sky(orbits, time, scenario.min_elevation_deg)
  statuses = parallel.filled_by(scenario.terminals.size, terminal => {
    demand.status(scenario.terminals[terminal].windows, time, scenario.step)
  })

  links = Beams.snapshot().links
  var events = release_idle(statuses, links)
  decisions = parallel.filled_by(scenario.terminals.size, terminal => {
    if not statuses[terminal].is_active { return none }
    is_waiting = statuses[terminal] is :still_active and links[terminal] is none
    needed_since = if is_waiting { dropped_at[terminal] } else { time }
    decide(sky, terminal, scenario.terminals[terminal].site, links[terminal], needed_since)
  })

  events += groups.settle_in_parallel(decisions.filter_map(decision => decision))
  length = min(scenario.step, scenario.duration - time)
  Step { time, length, sky, statuses, events, occupied: Beams.snapshot().occupied }
}

// Frees the slots of the terminals that have just gone idle.
fn release_idle(statuses: [Status], links: [Size?]) -> List<Event> {
  var events = List<Event>()
  for terminal, status in statuses {
    if status is not :newly_idle { continue }
    Beams.release(terminal)
    events.push(Event { terminal, outcome: :went_idle(links[terminal]) })
  }

  events
}

spec fn Scenario.is_above_minimum(self, terminal: Int, satellite: Int, time: Duration) -> Bool {
  0 <= terminal < @terminals.size
    and 0 <= satellite < @satellites.size
    and @satellites[satellite].orbit.is_above(@min_elevation_deg, @terminals[terminal].site, time)
}

spec fn Scenario.is_in_view(self, terminal: Int, satellite: Int, time: Duration) -> Bool {
  0 <= terminal < @terminals.size
    and 0 <= satellite < @satellites.size
    and @satellites[satellite].orbit.is_in_view(@min_elevation_deg, @terminals[terminal].site, time)
}

// Whether the terminal holds a slot on a satellite that's in view.
spec fn Scenario.can_stay(self, table: SlotTable, terminal: Int, time: Duration) -> Bool {
  0 <= terminal < table.links.size
    and table.links[terminal] is some(satellite)
    and @is_in_view(terminal, satellite, time)
}

// Returns the terminal's request for a slot, or none if it can stay where it is.
fn decide(sky: Sky, terminal: Size, site: Site, link: Size?, needed_since: Duration) -> Request? {
  claim (result is none) == (link is some(current) and sky.is_visible(site, current))
  claim if result is some(request) {
    request.terminal == terminal
      and every satellite in request.visible { sky.is_visible(site, satellite) }
  }

  if link is some(satellite) and sky.is_visible(site, satellite) { return none }
  Request { terminal, leaving: link, visible: sky.visible_from(site), needed_since }
}
