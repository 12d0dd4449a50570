// These tests work out a terminal's history from the slots that it held in the plain model.
import ./helpers { World, all_worlds }
import ./model { Frame }

// Returns what changed for the terminal in this step. `was_dropped_for` is how it ended the last.
fn changes(world: World, frame: Frame, terminal: Size, was_dropped_for: Cause?) -> List<Text> {
  var lines = List<Text>()
  from = frame.before[terminal].map(satellite => world.scenario.satellites[satellite].name) else ""
  if not frame.active[terminal] and (frame.was_active[terminal] or frame.time == 0s) {
    lines.push(if frame.before[terminal] is none { "idle" } else { "idle, released {from}" })
  }

  if frame.dropped_for(terminal) is some(cause) {
    if frame.gave_up[terminal] {
      lines.push("dropped from {from}: {cause.description}")
    } else if frame.becomes_active(terminal) {
      lines.push("dropped: {cause.description}")
    } else if was_dropped_for != cause {
      lines.push("still dropped: {cause.description}")
    }
  }

  if frame.after[terminal] is some(satellite) and frame.before[terminal] != satellite {
    degrees = model.elevation(world, frame.time, terminal, satellite)
    to = "{world.scenario.satellites[satellite].name} at {degrees.to_fixed(1)}°"
    lines.push(
      if frame.is_handover(terminal) {
        "handed over from {from} to {to}"
      } else {
        "connected to {to}"
      }
    )
  }

  lines
}

fn check_history(world: World, frames: [Frame], terminal: Size) {
  var expected = "", was_dropped_for: Cause? = none
  for frame in frames {
    for change in changes(world, frame, terminal, was_dropped_for) {
      expected.add("{clock_time(frame.time)}  {change}\n")
    }

    was_dropped_for = frame.dropped_for(terminal)
  }

  expected.add("{clock_time(world.scenario.duration)}  end of the run\n")
  expect history(world.scenario, terminal) == expected
}

test "a replay tells every change in the slot that a terminal held" (seed: u64, pick: u8) {
  for world in all_worlds(seed) {
    check_history(world, model.run(world), Int(pick) % world.places.size)
  }
}

test "every terminal's replay matches the model's in eventful runs" {
  for world in all_worlds(each(model.eventful_seeds)) {
    frames = model.run(world)
    for terminal in 0..world.places.size { check_history(world, frames, terminal) }
  }
}
