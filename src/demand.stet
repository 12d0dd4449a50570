// When terminals want a slot. A run starts at midnight, and every day is the same.

pub type TimeOfDay = Duration where 0s <= it <= 24h

// It includes `from` but not `until`, and runs past midnight if `until` is the earlier.
pub data Window { from: TimeOfDay, until: TimeOfDay }

fn Window.covers(self, time_of_day: Duration) -> Bool {
  if @from < @until {
    @from <= time_of_day < @until
  } else {
    time_of_day >= @from or time_of_day < @until
  }
}

// Whether a terminal with these windows wants a slot at this time in the run.
pub fn is_active(windows: [Window], time: Duration) -> Bool {
  if windows.is_empty() { return true }
  time_of_day = time - time.round_down(24h)
  windows.any(window => window.covers(time_of_day))
}

// Whether a terminal is active at a step, and whether that's new. At the first step it always is.
pub table Status | is_active: Bool {
  newly_active   | true
  still_active   | true
  newly_idle     | false
  still_idle     | false
}

// Returns a terminal's status at `time`, in a run whose steps are `step` apart.
pub fn status(windows: [Window], time: Duration, step: Duration) -> Status {
  is_active_now = is_active(windows, time)
  if time == 0s or is_active(windows, time - step) != is_active_now {
    if is_active_now { :newly_active } else { :newly_idle }
  } else {
    if is_active_now { :still_active } else { :still_idle }
  }
}
