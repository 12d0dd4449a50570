// Runs a scenario and writes up what happened.
import unicode
import ./demand { DailyDemand }
import ./handover { Cause }
import ./hours { Hours, Usage }
import ./simulation { Scenario }
import ./tally { Tally, TerminalTotals }

// The short sections come first, as the other two can have thousands of lines.
pub fn report(scenario: Scenario, worst_minutes: Int) -> Text {
  var tally = Tally(scenario.satellites.size, scenario.terminals.size), hours = Hours()
  simulation.run(scenario, step => {
    tally.add_step(step.time, step.length, step.statuses, step.events, step.occupied)
    active = step.statuses.count(status => status.is_active)
    hours.add_step(step.time, step.length, step.events, active, connected: step.occupied.sum())
  })

  sections = [
    summary(scenario, tally, hours),
    hours_section(hours),
    minutes_section(tally, worst_minutes),
    satellites_section(scenario, tally),
    terminals_section(scenario, tally),
  ]

  sections.join("\n")
}

fn summary(scenario: Scenario, tally: Tally, hours: Hours) -> Text {
  no_free_slot = tally.terminals.count(totals => totals.time_dropped.has(:no_free_slot))
  none_in_view = tally.terminals.count(totals => totals.time_dropped.has(:none_in_view))
  verdict = if no_free_slot == 0 { "held" } else { "ran out" }
  rows: List<List<Text>> = [
    ["satellites", "{scenario.satellites.size}"],
    ["slots per satellite", "{scenario.slots_per_satellite}"],
    ["terminals", "{scenario.terminals.size}"],
    ["handovers", "{tally.satellites.sum(totals => totals.handovers_in)}"],
    ["terminals dropped", "{tally.terminals.count(totals => totals.drops > 0)}"],
    ["  with no free slot", "{no_free_slot}"],
    ["  with none in view", "{none_in_view}"],
    ["availability", availability_cell(hours.whole_run)],
  ]

  "Beam capacity {verdict} in {clock_time(scenario.duration)}\n"
    + missed_peak_warning(scenario, hours)
    + unicode.format_table(rows, [:left, :right])
}

// Returns a line if no step had as many active terminals as the day's peak, and otherwise nothing.
fn missed_peak_warning(scenario: Scenario, hours: Hours) -> Text {
  var day = DailyDemand()
  for terminal in scenario.terminals { day.add_terminal(terminal.windows) }

  peak = day.peak()
  if hours.periods.list.any(hour => hour.totals.peak_active >= peak.active) { return "" }
  "Warning: the run missed the peak of demand, {peak.active} active at {clock_time(peak.time)}\n"
}

fn hours_section(hours: Hours) -> Text {
  var rows = List<List<Text>>()
  for hour in hours.periods.list {
    rows.push([
      clock_time(hour.start),
      "{hour.totals.peak_active}",
      "{hour.dropped}",
      "{hour.no_free_slot}",
      availability_cell(hour.totals.usage),
    ])
  }

  section("Hours", ["hour", "peak active", "dropped", "no free slot", "availability"], rows)
}

fn availability_cell(usage: Usage) -> Text {
  hundredths = usage.availability() else return "-"
  "{hundredths / 100}.{(hundredths % 100).zero_pad(2)}%"
}

fn minutes_section(tally: Tally, count: Int) -> Text {
  var rows = List<List<Text>>()
  for minute in tally.worst_minutes(count) {
    rows.push([clock_time(minute.start), "{minute.dropped}", "{minute.no_free_slot}"])
  }

  section("Worst minutes", ["minute", "dropped", "no free slot"], rows)
}

fn satellites_section(scenario: Scenario, tally: Tally) -> Text {
  var rows = List<List<Text>>()
  for satellite, totals in tally.satellites {
    name = scenario.satellites[satellite].name
    rows.push([name, "{totals.handovers_in}", "{totals.handovers_out}", "{totals.peak_slots}"])
  }

  section("Handovers per satellite", ["satellite", "in", "out", "peak slots"], rows)
}

// Lists first the terminals that waited longest for a free slot.
fn terminals_section(scenario: Scenario, tally: Tally) -> Text {
  var dropped = List<(Text, TerminalTotals)>()
  for terminal, totals in tally.terminals {
    if totals.drops > 0 { dropped.push((scenario.terminals[terminal].name, totals)) }
  }

  dropped.sort_by(((_, totals)) => -(totals.time_dropped.get(:no_free_slot) else -1s))
  var rows = List<List<Text>>()
  for (name, totals) in dropped {
    rows.push([
      name,
      "{totals.drops}",
      time_cell(totals, :no_free_slot),
      time_cell(totals, :none_in_view),
    ])
  }

  section("Dropped terminals", ["terminal", "drops", "no free slot", "none in view"], rows)
}

fn time_cell(totals: TerminalTotals, cause: Cause) -> Text {
  clock_time(totals.time_dropped.get(cause) else return "-")
}

// Formats a table that has a name and then numbers in each row.
fn section(title: Str, take header: List<Text>, take rows: List<List<Text>>) -> Text {
  if rows.is_empty() { return "{title}\nnone\n" }
  rows.insert(0, header)
  "{title}\n" + unicode.format_table(rows, [:left, :right, :right, :right, :right])
}

// Formats a time as hours, minutes and seconds. The hours go on past 24.
pub fn clock_time(time: Duration) -> Text {
  seconds = time.seconds()
  "{(seconds / 3600).zero_pad(2)}:{(seconds / 60 % 60).zero_pad(2)}:{(seconds % 60).zero_pad(2)}"
}

expect clock_time(1h + 2m + 3s) == "01:02:03"
expect clock_time(100h - 1s) == "99:59:59"
