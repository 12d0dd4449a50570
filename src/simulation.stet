// Runs a scenario, one step of time after another. The terms that its claims use are defined in
// simulation_specs.stet.
part simulation_specs

import parallel
import ./beams { Beams, LockedTable }
import ./demand { Status, Window }
import ./groups
import ./handover { Event, Request }
import ./sky { MinElevation, Orbit, Site, Sky }
import ./slots { SlotTable }

pub type Seconds = Duration
  where it >= 1s and it.round_down(1s) == it, "must be a whole number of seconds, and at least 1s"

pub type MinStay = Duration
  where 1s <= it <= 1h and it.round_down(1s) == it,
    "must be a whole number of seconds, from 1s to 1h"

pub data Satellite { name: Text, orbit: Orbit }
pub data Terminal { name: Text, site: Site, windows: List<Window> = [] }

pub data Scenario {
  satellites: List<Satellite>,
  terminals: List<Terminal>,
  slots_per_satellite: Size,
  min_elevation_deg: MinElevation,
  duration: Seconds,
  step: Seconds,
  min_stay: MinStay? = none,  // Terminals prefer a satellite that will be in view this much later.
}

// What happened at one time. A terminal that kept its slot, or stayed idle, has no event.
pub data Step {
  time: Duration,
  length: Duration,  // The time until the next step, or until the run ends.
  sky: Sky,
  statuses: List<Status>,  // One for each terminal.
  events: List<Event>,
  occupied: List<Size>,  // Each satellite's slots in use, once the step is settled.
}

// Runs the scenario from a start with no terminal connected, and passes each step to `observe`.
pub fn run(scenario: Scenario, observe: fn(Step)) {
  with Beams = empty_table(scenario) { run_steps(scenario, observe) }
}

fn empty_table(scenario: Scenario) -> LockedTable {
  table = SlotTable(scenario.satellites.size, scenario.terminals.size, scenario.slots_per_satellite)
  LockedTable { table }
}

fn run_steps(scenario: Scenario, observe: fn(Step)) {
  var needed_since = List<Duration>.filled(scenario.terminals.size, 0s), time = 0s
  while time < scenario.duration {
    step = run_step(scenario, time, edit needed_since)
    observe(step)
    time += step.length
  }
}

// Lets every terminal that needs a slot at this time try for one. `needed_since` carries each
// terminal's place in the queue from one step to the next.
fn run_step(scenario: Scenario, time: Duration, edit needed_since: [Duration]) -> Step {
  require time >= 0s
  claim result.time == time
  claim result.statuses.size == scenario.terminals.size
  claim every terminal, status in result.statuses { status == scenario.status(terminal, time) }

  // An idle terminal never tries for a slot, and is never reported as connected or dropped.
  claim before Beams.move(terminal, _) { scenario.is_active(terminal, time) }
  claim every event in result.events {
    (event.outcome is :went_idle(_)) == not scenario.is_active(event.terminal, time)
  }

  // One that goes idle releases its slot, before anybody tries for one.
  claim every terminal in 0..scenario.terminals.size {
    if scenario.goes_idle(terminal, time) { Beams.release(terminal) returned _ }
  }

  claim before Beams.move(_, _) {
    every terminal in 0..scenario.terminals.size {
      if scenario.goes_idle(terminal, time) { Beams.release(terminal) returned _ }
    }
  }

  // A terminal only tries for a slot on a satellite that's above the minimum elevation.
  claim before Beams.move(terminal, satellites) {
    every satellite in satellites { scenario.is_above_minimum(terminal, satellite, time) }
  }

  // It tries every satellite in view, and only if it isn't on one of them already.
  claim before Beams.move(terminal, satellites) {
    every satellite in 0..scenario.satellites.size {
      if scenario.is_in_view(terminal, satellite, time) { satellites.has(satellite) }
    }
  }

  claim before Beams.move(terminal, _) {
    any Beams.snapshot() returned table { not scenario.can_stay(table, terminal, time) }
  }

  // It tries every lasting satellite before any short-lived one.
  claim before Beams.move(terminal, satellites) {
    scenario.has_lasting_first(terminal, satellites, time)
  }

  // Each slot or drop that's reported is what the table answered.
  claim every event in result.events {
    event.outcome is :went_idle(_) or handover.is_borne_out(event)
  }

  // Every slot that's given up is reported, and as a drop unless its terminal is idle.
  claim every Beams.release(terminal) returned _ {
    handover.has_loss(result.events, terminal) or has_gone_idle(result.events, terminal)
  }

  // No active terminal is left out. It can stay where it is, or gets a slot, or is reported as
  // dropped.
  claim any Beams.snapshot() returned table {
    every terminal in 0..scenario.terminals.size {
      if scenario.is_active(terminal, time) {
        scenario.can_stay(table, terminal, time) or handover.has_ending(result.events, terminal)
      }
    }
  }

  sky = scenario.sky(time)
  statuses = scenario.statuses(time)
  links = Beams.snapshot().links
  restart_waits(edit needed_since, statuses, links, time)

  idle_events = release_idle(statuses, links)
  requests = gather_requests(scenario.terminals, sky, statuses, links, needed_since)
  events = idle_events + groups.settle_in_parallel(requests)

  length = min(scenario.step, scenario.duration - time)
  Step { time, length, sky, statuses, events, occupied: Beams.snapshot().occupied }
}

fn Scenario.sky(self, time: Duration) -> Sky {
  claim every terminal, each in @terminals {
    every satellite in 0..@satellites.size {
      result.is_visible(each.site, satellite) == @is_in_view(terminal, satellite, time)
    }
  }

  Sky(@satellites.map(satellite => satellite.orbit), time, @min_elevation_deg, @min_stay)
}

// Returns each terminal's status at this time.
fn Scenario.statuses(self, time: Duration) -> List<Status> {
  require time >= 0s
  claim result.size == @terminals.size
  claim every terminal, status in result {
    status == @status(terminal, time)
      and status.is_active == @is_active(terminal, time)
      and if @goes_idle(terminal, time) { status is :newly_idle }
  }

  parallel.filled_by(@terminals.size, terminal => @status(terminal, time))
}

fn Scenario.status(self, terminal: Size, time: Duration) -> Status {
  demand.status(@terminals[terminal].windows, time, @step)
}

// Settles how long each terminal has waited. One that ended the last step dropped, and is still
// active, keeps its time. Any other that needs a slot in this step has only needed it from now.
fn restart_waits(
  edit needed_since: [Duration],
  statuses: [Status],
  links: [Size?],
  time: Duration,
) {
  for terminal, status in statuses {
    is_still_dropped = status is :still_active and links[terminal] is none
    if not is_still_dropped { needed_since[terminal] = time }
  }
}

// Frees the slots of the terminals that have just gone idle.
fn release_idle(statuses: [Status], links: [Size?]) -> List<Event> {
  claim before Beams.release(terminal) {
    terminal < statuses.size and statuses[terminal] is :newly_idle
  }

  claim every Beams.release(terminal) returned _ { has_gone_idle(result, terminal) }
  claim every terminal, status in statuses {
    if status is :newly_idle { Beams.release(terminal) returned _ }
  }

  claim every event in result {
    event.terminal < statuses.size
      and statuses[event.terminal] is :newly_idle
      and event.outcome is :went_idle(_)
  }

  var events = List<Event>()
  for terminal, status in statuses {
    if status is not :newly_idle { continue }
    Beams.release(terminal)
    events.push(Event { terminal, outcome: :went_idle(links[terminal]) })
  }

  events
}

// Returns a request for each active terminal that needs a slot, in the file's order.
fn gather_requests(
  terminals: [Terminal],
  sky: Sky,
  statuses: [Status],
  links: [Size?],
  needed_since: [Duration],
) -> List<Request> {
  claim every request in result {
    request.terminal < terminals.size
      and request.terminal < statuses.size
      and statuses[request.terminal].is_active
      and sky.has_no_other_visible(terminals[request.terminal].site, request.visible)
  }

  decisions = parallel.filled_by(terminals.size, terminal => {
    if not statuses[terminal].is_active { return none }
    decide(sky, terminal, terminals[terminal].site, links[terminal], needed_since[terminal])
  })

  decisions.filter_map(decision => decision)
}

// Returns the terminal's request for a slot, or none if it can stay where it is.
fn decide(sky: Sky, terminal: Size, site: Site, link: Size?, needed_since: Duration) -> Request? {
  claim (result is none) == (link is some(current) and sky.is_visible(site, current))
  claim if result is some(request) {
    request.terminal == terminal
      and sky.has_no_other_visible(site, request.visible)
      and every satellite in request.visible { sky.is_visible(site, satellite) }
  }

  if link is some(satellite) and sky.is_visible(site, satellite) { return none }
  Request { terminal, leaving: link, visible: sky.visible_from(site), needed_since }
}
