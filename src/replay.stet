// Tells one terminal's history. A run always goes the same way, so this runs the whole scenario
// again and doesn't need a saved log.
import printf
import ./handover { Cause, Outcome }
import ./report { clock_time }
import ./simulation { Scenario }
import ./sky { Site, Sky }

// Returns a line for each change in the terminal's connection, and one for the end of the run.
pub fn history(scenario: Scenario, terminal: Size) -> Text {
  site = scenario.terminals[terminal].site
  var lines = "", dropped_for: Cause? = none
  simulation.run(scenario, step => {
    for event in step.events {
      if event.terminal != terminal { continue }
      if event.outcome is :refused(cause) and dropped_for == cause { continue }
      change = describe(event.outcome, dropped_for is not none, scenario, step.sky, site)
      lines.add("{clock_time(step.time)}  {change}\n")
      dropped_for = match event.outcome {
        :lost(_, cause) | :refused(cause) => cause
        :connected(_) | :handed_over(_, _) | :went_idle(_) => none
      }
    }
  })

  "{lines}{clock_time(scenario.duration)}  end of the run\n"
}

fn describe(outcome: Outcome, was_dropped: Bool, scenario: Scenario, sky: Sky, site: Site) -> Text {
  match outcome {
    :connected(to) => "connected to {name(scenario, to)} at {elevation(sky, site, to)}"
    :handed_over(from, to) => "handed over from {name(scenario, from)} to {name(scenario, to)} at {elevation(sky, site, to)}"
    :lost(from, cause) => "dropped from {name(scenario, from)}: {cause.description}"
    :refused(cause) if was_dropped => "still dropped: {cause.description}"
    :refused(cause) => "dropped: {cause.description}"
    :went_idle(some(from)) => "idle, released {name(scenario, from)}"
    :went_idle(none) => "idle"
  }
}

fn name(scenario: Scenario, satellite: Size) -> Text {
  printf.replace_control_chars(scenario.satellites[satellite].name)
}

fn elevation(sky: Sky, site: Site, satellite: Size) -> Text {
  "{sky.elevation_deg(site, satellite).to_fixed(1)}°"
}
