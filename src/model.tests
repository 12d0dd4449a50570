// A slow, plain version of a run, written from README.md and NOTES.md, for other tests to compare
// with. It has one queue, no events and the textbook's geometry. Keep it from calling the code that
// it checks.
//
// The two geometries differ by under a millionth of a degree, which is too little to decide a
// choice in a random world.
import ./handover { Cause }
import ./helpers { World, busy_world, look_ahead_world, textbook_elevation, varied_world }

// Who held which slot at one step. Each list has an item for each terminal.
pub data Frame {
  time: Duration,
  length: Duration,
  was_active: List<Bool>,  // At the last step. Before the first, nobody was.
  active: List<Bool>,
  in_view: List<List<Size>>,  // Best first.
  before: List<Size?>,
  after: List<Size?>,
  gave_up: List<Bool>,  // It lost its slot in this step, though it may have another by the end.
}

// Why the terminal was without a slot at some point in this step, if it was.
pub fn Frame.dropped_for(self, terminal: Size) -> Cause? {
  if not @active[terminal] { return none }
  if @after[terminal] is not none and not @gave_up[terminal] { return none }
  if @in_view[terminal].is_empty() { :none_in_view } else { :no_free_slot }
}

pub fn Frame.is_handover(self, terminal: Size) -> Bool {
  @active[terminal]
    and @before[terminal] is not none
    and @after[terminal] != @before[terminal]
    and not @gave_up[terminal]
}

pub fn Frame.becomes_active(self, terminal: Size) -> Bool {
  @active[terminal] and not @was_active[terminal]
}

pub fn run(world: World) -> List<Frame> {
  scenario = world.scenario
  count = world.places.size
  var frames = List<Frame>(), links = List<Size?>.filled(count, none)
  for second in 0..scenario.duration.seconds() {
    if second % scenario.step.seconds() != 0 { continue }
    time = 1s * second
    var frame = Frame {
      time,
      length: min(scenario.step, scenario.duration - time),
      was_active: frames.last()?.active else List.filled(count, false),
      active: List.filled_by(count, terminal => is_active(world, time, terminal)),
      in_view: List.filled_by(count, terminal => in_view(world, time, terminal)),
      before: links,
      after: links,
      gave_up: List.filled(count, false),
    }

    for terminal in 0..count {
      if not frame.active[terminal] { frame.after[terminal] = none }
    }

    _ = frame.hand_over(scenario.slots_per_satellite)
    frame.connect(scenario.slots_per_satellite, earlier: frames)
    links = frame.after
    frames.push(frame)
  }

  frames
}

// Lays each window out on every day up to this time, beginning with the day before the run.
pub fn is_active(world: World, time: Duration, terminal: Size) -> Bool {
  windows = world.scenario.terminals[terminal].windows
  for day in -1..=time / 24h {
    for window in windows {
      last_day = if window.until < window.from { day + 1 } else { day }
      if 24h * day + window.from <= time < 24h * last_day + window.until { return true }
    }
  }

  windows.is_empty()
}

pub fn elevation(world: World, time: Duration, terminal: Size, satellite: Size) -> F64 {
  (latitude, longitude) = world.places[terminal]
  orbit = world.scenario.satellites[satellite].orbit
  textbook_elevation(orbit, time.float_seconds(), latitude, longitude)
}

// In millionths of a degree.
fn rounded_elevation(world: World, time: Duration, terminal: Size, satellite: Size) -> F64 {
  (elevation(world, time, terminal, satellite) * 1_000_000 + 0.5).floor()
}

fn in_view(world: World, time: Duration, terminal: Size) -> List<Size> {
  var rising = List<Size>(), setting = List<Size>()
  for satellite in 0..world.scenario.satellites.size {
    now = elevation(world, time, terminal, satellite)
    if now <= world.scenario.min_elevation_deg { continue }
    is_rising = elevation(world, time + 1s, terminal, satellite) > now
    if is_rising { rising.push(satellite) } else { setting.push(satellite) }
  }

  rising.sort_by(satellite => -rounded_elevation(world, time, terminal, satellite))
  setting.sort_by(satellite => -rounded_elevation(world, time, terminal, satellite))
  usual = rising + setting
  usual.filter(satellite => not is_short_lived(world, time, terminal, satellite))
    + usual.filter(satellite => is_short_lived(world, time, terminal, satellite))
}

fn is_short_lived(world: World, time: Duration, terminal: Size, satellite: Size) -> Bool {
  world.scenario.min_stay is some(stay)
    and elevation(world, time + stay, terminal, satellite) <= world.scenario.min_elevation_deg
}

// Returns whether the terminal found a free slot.
fn Frame.take_best(edit self, terminal: Size, slots: Size) -> Bool {
  best = @in_view[terminal].first_where(
    satellite => @after.count(link => link == satellite) < slots
  ) else return false
  @after[terminal] = best
  true
}

fn Frame.has_to_leave(self, terminal: Size) -> Bool {
  @after[terminal] is some(satellite) and not @in_view[terminal].has(satellite)
}

fn Frame.give_up(edit self, terminal: Size) {
  @after[terminal] = none
  @gave_up[terminal] = true
}

// Returns this terminal and those that it waits for, directly or through others.
fn Frame.waits_for(self, terminal: Size) -> List<Size> {
  var found: List<Size> = [terminal], next = 0
  while next < found.size {
    for other, link in @after {
      if @has_to_leave(other) and link is some(held) and @in_view[found[next]].has(held) {
        found.push_unique(other)
      }
    }

    next += 1
  }

  found
}

// Whether everyone that the terminal waits for is waiting for it too, and none of them is earlier.
fn Frame.is_beyond_help(self, terminal: Size) -> Bool {
  @has_to_leave(terminal)
    and @waits_for(terminal).all(other => other >= terminal and @waits_for(other).has(terminal))
}

// Returns each terminal that left its satellite, in order, and where it went.
fn Frame.hand_over(edit self, slots: Size) -> List<(Size, Size?)> {
  var beyond_help = List.filled(@after.size, false), left = List<(Size, Size?)>()
  while any terminal in 0..@after.size { @has_to_leave(terminal) } {
    at_start = copy @after
    for terminal in 0..@after.size {
      if not @has_to_leave(terminal) { continue }
      if @in_view[terminal].is_empty() or beyond_help[terminal] {
        @give_up(terminal)
      } else {
        _ = @take_best(terminal, slots)
      }

      if not @has_to_leave(terminal) { left.push((terminal, @after[terminal])) }
    }

    if @after == at_start {
      beyond_help = List.filled_by(@after.size, terminal => @is_beyond_help(terminal))
    }
  }

  left
}

// Runs just the handovers of one step, for terminals that hold these slots and see these
// satellites.
pub fn departures(links: [Size?], in_view: [List<Size>], slots: Size) -> List<(Size, Size?)> {
  var frame = Frame {
    time: 0s,
    length: 1s,
    was_active: List.filled(links.size, true),
    active: List.filled(links.size, true),
    in_view,
    before: links,
    after: links,
    gave_up: List.filled(links.size, false),
  }

  frame.hand_over(slots)
}

fn Frame.joins_queue(self, terminal: Size) -> Bool {
  @gave_up[terminal] or @becomes_active(terminal)
}

fn Frame.connect(edit self, slots: Size, earlier: [Frame]) {
  var queue = List<(Duration, Size)>()
  for terminal, link in @after {
    if link is not none or not @active[terminal] { continue }
    last_joined = earlier.last_where(frame => frame.joins_queue(terminal))?.time else 0s
    queue.push((if @joins_queue(terminal) { @time } else { last_joined }, terminal))
  }

  for (_, terminal) in queue.sorted() { _ = @take_best(terminal, slots) }
}

// A quick run of the tests generates only a few seeds, so they also try these.
pub const eventful_seeds: [u64] = [0, 4, 5, 9, 18, 33]

test "the eventful seeds have handovers, both causes of a drop, and a drop that lasts no time" {
  frames = eventful_seeds.flat_map(seed => run(varied_world(seed)))
  expect any frame in frames {
    any terminal in 0..frame.after.size { frame.is_handover(terminal) }
  }

  expect any frame in frames {
    any terminal, link in frame.after { frame.gave_up[terminal] and link is not none }
  }

  for cause in Cause.all {
    expect any frame in frames {
      any terminal, gave_up in frame.gave_up { gave_up and frame.dropped_for(terminal) == cause }
    }
  }
}

test "in their busy worlds, terminals go idle and come back in every way" {
  var released = Set<Bool>(), had_set = Set<Bool>(), came_back = Set<Cause?>()
  frames = eventful_seeds.flat_map(seed => run(busy_world(seed)))
  for frame in frames.filter(each => each.time > 0s) {
    for terminal, link in frame.before {
      if frame.becomes_active(terminal) { came_back.add(frame.dropped_for(terminal)) }
      if frame.was_active[terminal] and not frame.active[terminal] {
        released.add(link is not none)
        if link is some(satellite) { had_set.add(not frame.in_view[terminal].has(satellite)) }
      }
    }
  }

  expect released.size == 2 and had_set.size == 2 and came_back.size == 3
  expect frames.any(frame => frame.time > 24h)
}

test "in their look-ahead worlds, the stay changes runs, and short-lived satellites are a last resort" {
  var changes_a_run = false, last_resorts = Set<Bool>()
  for seed in eventful_seeds {
    var world = look_ahead_world(seed)
    frames = run(world)
    for frame in frames {
      for terminal, link in frame.after {
        if link is some(taken)
            and link != frame.before[terminal]
            and is_short_lived(world, frame.time, terminal, taken)
            and not is_short_lived(world, frame.time, terminal, frame.in_view[terminal][0]) {
          last_resorts.add(frame.is_handover(terminal))
        }
      }
    }

    world.scenario.min_stay = none
    if run(world).map(frame => frame.after) != frames.map(frame => frame.after) {
      changes_a_run = true
    }
  }

  expect changes_a_run and last_resorts.size == 2
}
