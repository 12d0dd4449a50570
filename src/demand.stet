// When terminals want a slot. A run starts at midnight, and every day is the same.

pub type TimeOfDay = Duration where 0s <= it <= 24h

// It includes `from` but not `until`, and runs past midnight if `until` is the earlier.
pub data Window { from: TimeOfDay, until: TimeOfDay }

fn Window.covers(self, time_of_day: Duration) -> Bool {
  if @from < @until {
    @from <= time_of_day < @until
  } else {
    time_of_day >= @from or time_of_day < @until
  }
}

// Whether the window last opened less than its length ago.
spec fn Window.is_open(self, time: Duration) -> Bool {
  day = 24h.micros()
  length = @until.micros() - @from.micros() + if @from < @until { 0 } else { day }
  (time.micros() - @from.micros()).floor_mod(day) < length
}

// Whether a terminal with these windows wants a slot at this time in the run.
pub spec fn wants_slot(windows: [Window], time: Duration) -> Bool {
  windows.size == 0 or any window in windows { window.is_open(time) }
}

fn is_active(windows: [Window], time: Duration) -> Bool {
  claim if time >= 0s { result == wants_slot(windows, time) }

  if windows.is_empty() { return true }
  time_of_day = time - time.round_down(24h)
  windows.any(window => window.covers(time_of_day))
}

// Whether a terminal is active at a step, and whether that's new. At the first step it always is.
pub table Status | is_active: Bool {
  newly_active   | true
  still_active   | true
  newly_idle     | false
  still_idle     | false
}

// Returns a terminal's status at `time`, in a run whose steps are `step` apart.
pub fn status(windows: [Window], time: Duration, step: Duration) -> Status {
  claim if time >= 0s { result.is_active == wants_slot(windows, time) }
  claim if time == 0s { result is :newly_active | :newly_idle }
  claim if time >= step > 0s {
    (result is :newly_active | :newly_idle)
      == (result.is_active != wants_slot(windows, time - step))
  }

  is_active_now = is_active(windows, time)
  if time == 0s or is_active(windows, time - step) != is_active_now {
    if is_active_now { :newly_active } else { :newly_idle }
  } else {
    if is_active_now { :still_active } else { :still_idle }
  }
}

// The most terminals that are active at once, and the earliest time of day at which they are.
pub data Peak { active: Int, time: Duration }

// Counts the active terminals over the whole day, whatever a run's steps may see of it.
pub type DailyDemand {
  changes: Map<Duration, Int> = Map(),  // How much the count changes at each time of day.
}

pub fn DailyDemand.new() -> DailyDemand { DailyDemand {} }

pub fn DailyDemand.add_terminal(edit self, windows: [Window]) {
  // Where its windows overlap, the terminal only counts once.
  var counted_until = 0s
  for (from, until) in active_spans(windows).sorted() {
    if until <= counted_until { continue }
    @changes.get_or_insert(max(from, counted_until), 0) += 1
    @changes.get_or_insert(until, 0) -= 1
    counted_until = until
  }
}

// Returns when a terminal is active, as spans that don't run past midnight.
fn active_spans(windows: [Window]) -> List<(Duration, Duration)> {
  if windows.is_empty() { return [(0s, 24h)] }
  var spans = List<(Duration, Duration)>()
  for window in windows {
    if window.from < window.until {
      spans.push((window.from, window.until))
    } else {
      spans.push((window.from, 24h))
      spans.push((0s, window.until))
    }
  }

  spans
}

pub fn DailyDemand.peak(self) -> Peak {
  var peak = Peak { active: 0, time: 0s }, active = 0
  for time in @changes.keys().sorted() {
    active += @changes[time]
    if active > peak.active { peak = Peak { active, time } }
  }

  peak
}
