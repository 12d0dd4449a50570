// These tests work out the whole report from who held which slot in the plain model.
// simulation.tests shows that those are the slots that are really held, in the same worlds.
import random
import ./helpers { World, add_windows, all_worlds, random_world }
import ./model { Frame }

fn was_dropped(frames: [Frame], terminal: Size) -> Bool {
  frames.any(frame => frame.dropped_for(terminal) is not none)
}

fn was_dropped_for(frames: [Frame], terminal: Size, cause: Cause) -> Bool {
  frames.any(frame => frame.dropped_for(terminal) == cause)
}

fn count_terminals(frames: [Frame], is_counted: fn(Size) -> Bool) -> Int {
  List.filled_by(frames[0].after.size, terminal => is_counted(terminal)).count(each => each)
}

fn expected_availability(frames: [Frame]) -> Text {
  var active = 0, connected = 0
  for frame in frames {
    for terminal, link in frame.after {
      if frame.active[terminal] { active += frame.length.seconds() }
      if link is not none { connected += frame.length.seconds() }
    }
  }

  if active == 0 { return "-" }
  digits = (connected * 10_000 / active).zero_pad(3)
  "{digits.first_bytes(digits.size - 2)}.{digits.last_bytes(2)}%"
}

// The count of active terminals only changes where a window opens or closes, so this counts them
// there and at midnight.
fn expected_warning(world: World, frames: [Frame]) -> List<Text> {
  var times: List<Duration> = [0s]
  for terminal in world.scenario.terminals {
    for window in terminal.windows { times.extend([window.from, window.until]) }
  }

  var peak = 0, peak_time = 0s
  for time in times.sorted() {
    active = count_terminals(frames, each => model.is_active(world, time, each))
    if active > peak {
      peak = active
      peak_time = time
    }
  }

  if frames.any(frame => frame.active.count(each => each) >= peak) { return [] }
  ["Warning: the run missed the peak of demand, {peak} active at {clock_time(peak_time)}"]
}

fn expected_summary(world: World, frames: [Frame]) -> List<Text> {
  scenario = world.scenario
  no_free_slot = count_terminals(frames, each => was_dropped_for(frames, each, :no_free_slot))
  none_in_view = count_terminals(frames, each => was_dropped_for(frames, each, :none_in_view))
  verdict = if no_free_slot > 0 { "ran out" } else { "held" }
  heading: List<Text> = ["Beam capacity {verdict} in {clock_time(scenario.duration)}"]
  heading + expected_warning(world, frames) + [
    "satellites {scenario.satellites.size}",
    "slots per satellite {scenario.slots_per_satellite}",
    "terminals {scenario.terminals.size}",
    "handovers {frames.sum(frame => count_terminals(frames, each => frame.is_handover(each)))}",
    "terminals dropped {count_terminals(frames, each => was_dropped(frames, each))}",
    "with no free slot {no_free_slot}",
    "with none in view {none_in_view}",
    "availability {expected_availability(frames)}",
  ]
}

fn expected_hours(frames: [Frame]) -> List<Text> {
  frames.chunks_by(frame => frame.time.seconds() / 3600).map(hour => {
    start = 1h * (hour[0].time.seconds() / 3600)
    peak = hour.map(frame => frame.active.count(each => each)).max() else panic("it has a step")
    dropped = count_terminals(hour, each => was_dropped(hour, each))
    no_free_slot = count_terminals(hour, each => was_dropped_for(hour, each, :no_free_slot))
    "{clock_time(start)} {peak} {dropped} {no_free_slot} {expected_availability(hour)}"
  })
}

fn expected_minutes(frames: [Frame], worst: Int) -> List<Text> {
  var ranked = List<(Int, Duration, Text)>()
  for minute in frames.chunks_by(frame => frame.time.seconds() / 60) {
    start = 1m * (minute[0].time.seconds() / 60)
    dropped = count_terminals(minute, each => was_dropped(minute, each))
    no_free_slot = count_terminals(minute, each => was_dropped_for(minute, each, :no_free_slot))
    if dropped > 0 {
      ranked.push((-dropped, start, "{clock_time(start)} {dropped} {no_free_slot}"))
    }
  }

  ranked.sorted().first_items(worst).map(each => each.2)
}

fn expected_satellites(scenario: Scenario, frames: [Frame]) -> List<Text> {
  List.filled_by(scenario.satellites.size, satellite => {
    var arrived = 0, left = 0, peak = 0
    for frame in frames {
      peak = max(peak, frame.after.count(link => link == satellite))
      for terminal, link in frame.after {
        if not frame.is_handover(terminal) { continue }
        if link == satellite { arrived += 1 }
        if frame.before[terminal] == satellite { left += 1 }
      }
    }

    "{scenario.satellites[satellite].name} {arrived} {left} {peak}"
  })
}

fn time_without_slot(frames: [Frame], terminal: Size, cause: Cause) -> Duration? {
  if not was_dropped_for(frames, terminal, cause) { return none }
  var total = 0s
  for frame in frames {
    if frame.after[terminal] is none and frame.dropped_for(terminal) == cause {
      total += frame.length
    }
  }

  total
}

fn expected_terminals(scenario: Scenario, frames: [Frame]) -> List<Text> {
  var ranked = List<(Bool, Duration, Size, Text)>()
  for terminal, each in scenario.terminals {
    if not was_dropped(frames, terminal) { continue }
    refusals =
      frames.count(frame => frame.becomes_active(terminal) and frame.after[terminal] is none)
    drops = refusals + frames.count(frame => frame.gave_up[terminal])
    waited = time_without_slot(frames, terminal, :no_free_slot)
    unseen = time_without_slot(frames, terminal, :none_in_view)
    times = [waited, unseen].map(time => if time is some(known) { clock_time(known) } else { "-" })
    ranked.push(
      (waited is none, -(waited else 0s), terminal, "{each.name} {drops} {times.join(" ")}")
    )
  }

  ranked.sorted().map(each => each.3)
}

fn titled(title: Text, header: Text, rows: List<Text>) -> List<Text> {
  var lines: List<Text> = ["", title, if rows.is_empty() { "none" } else { header }]
  lines + rows
}

fn check_report_against_model(world: World, worst: Int) {
  scenario = world.scenario
  frames = model.run(world)
  expected = expected_summary(world, frames)
    + titled("Hours", "hour peak active dropped no free slot availability", expected_hours(frames))
    + titled("Worst minutes", "minute dropped no free slot", expected_minutes(frames, worst))
    + titled(
      "Handovers per satellite",
      "satellite in out peak slots",
      expected_satellites(scenario, frames),
    )
    + titled(
      "Dropped terminals",
      "terminal drops no free slot none in view",
      expected_terminals(scenario, frames),
    )

  expect report(scenario, worst).lines().map(line => line.words().list().join(" ")) == expected
}

type Worst = Int where 1 <= it <= 25

test "every figure in the report follows from the slots that were held" (seed: u64, worst: Worst) {
  for world in all_worlds(seed) { check_report_against_model(world, worst) }
}

test "the report matches the model's in eventful runs" {
  worst = each(3, 1000)
  for world in all_worlds(each(model.eventful_seeds)) { check_report_against_model(world, worst) }
}

// A few terminals whose windows begin and end on every third hour or a second later, so that they
// often touch or overlap, and a peak can tie or last a second. The run takes up to four days.
fn world_with_peaks(seed: u64) -> World {
  var rng = random.new(seed)
  step = [3h, 3h + 1s, 6h, 9h, 27h][rng.below(5)]
  duration = 3h * (1 + rng.below(32))
  var world = random_world(seed, terminals: 1 + rng.below(5), slots: rng.below(2), duration)
  world.scenario.step = step
  world.scenario.satellites.truncate(2)
  add_windows(edit world, edit rng, (edit source) => 3h * source.below(8) + 1s * source.below(2))
  world
}

test "a report warns exactly if no step had as many active terminals as the day's peak" (
  seed: u64,
) {
  check_report_against_model(world_with_peaks(seed), worst: 1)
}

test "the warning matches the model's in 300 runs, many with it and many without" {
  var warnings = 0
  for seed in 0..300 {
    world = world_with_peaks(u64(seed))
    check_report_against_model(world, worst: 1)
    warnings += expected_warning(world, model.run(world)).size
  }

  expect 50 <= warnings <= 250
}
