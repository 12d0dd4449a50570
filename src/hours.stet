// Adds up demand, drops and availability for each hour of a run.
import ./handover { Event }
import ./periods { Periods }

// How long terminals were active, and connected, added up over all of them. A long run with many
// terminals has more of those seconds than a Duration can hold.
pub data Usage { active_seconds: i128 = 0, connected_seconds: i128 = 0 }

fn Usage.add(edit self, length: Duration, active: Size, connected: Size) {
  @active_seconds += i128(active) * length.seconds()
  @connected_seconds += i128(connected) * length.seconds()
}

// Returns the connected share of the active time, in hundredths of a percent.
pub fn Usage.availability(self) -> Int? {
  claim (result is none) == (@active_seconds == 0)
  claim if result is some(share) and 0 <= @connected_seconds <= @active_seconds {
    share * @active_seconds <= 10_000 * @connected_seconds < (share + 1) * @active_seconds
  }

  // No lost time can hide behind 100.00%.
  claim if result == 10_000 and 0 <= @connected_seconds <= @active_seconds {
    @connected_seconds == @active_seconds
  }

  if @active_seconds == 0 { return none }
  Int(@connected_seconds * 10_000 / @active_seconds)
}

// What an hour has besides its drops.
pub data HourTotals { peak_active: Size = 0, usage: Usage = Usage {} }

pub type Hours {
  pub readonly periods: Periods<HourTotals> = Periods(),  // Only the hours in which a step began.
  pub readonly whole_run: Usage = Usage {},
}

pub fn Hours.new() -> Hours { Hours {} }

// Adds the step that begins at `time`, wholly to that hour. Steps have to come in order.
pub fn Hours.add_step(
  edit self,
  time: Duration,
  length: Duration,
  events: [Event],
  active: Size,
  connected: Size,
) {
  // Every drop is counted in this step's hour, and no other hour changes.
  claim @periods.list.last()?.start == time.round_down(1h)
  claim every event in events {
    if event.outcome is :lost(_, cause) | :refused(cause) {
      @periods.has_counted(event.terminal, cause, time.round_down(1h))
    }
  }

  claim every index, hour in old @periods.list {
    index < @periods.list.size
      and if hour.start == time.round_down(1h) {
        @periods.list[index].dropped >= hour.dropped
          and @periods.list[index].no_free_slot >= hour.no_free_slot
      } else {
        @periods.list[index] == hour
      }
  }

  @periods.enter(time.round_down(1h), HourTotals {})
  for event in events {
    if event.outcome is :lost(_, cause) | :refused(cause) {
      @periods.count_drop(event.terminal, cause)
    }
  }

  edit totals = @periods.last_totals()
  totals.peak_active = max(totals.peak_active, active)
  totals.usage.add(length, active, connected)
  @whole_run.add(length, active, connected)
}
