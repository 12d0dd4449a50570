// Adds up a run's events, by satellite, by terminal and by minute.
import ./demand { Status }
import ./handover { Cause, Event }
import ./periods { Period, Periods }

pub data SatelliteTotals { handovers_in: Int = 0, handovers_out: Int = 0, peak_slots: Size = 0 }

pub data TerminalTotals {
  drops: Int = 0,  // How often it lost its slot, or got none on becoming active.
  // How long it was dropped for each cause. That's 0s if it got a slot again in the same step.
  time_dropped: Map<Cause, Duration> = Map(),
}

// Only its drops are counted, so it has no other totals.
pub type Minute = Period<()>

pub type Tally {
  pub readonly satellites: List<SatelliteTotals>,
  pub readonly terminals: List<TerminalTotals>,
  minutes: Periods<()> = Periods(),  // Only those with a drop.
}

// Whether the terminal counts as dropped for this cause, in the minute of `time` and in the run.
spec fn Tally.has_counted(self, terminal: Size, cause: Cause, time: Duration) -> Bool {
  terminal < @terminals.size
    and @terminals[terminal].time_dropped.has(cause)
    and @minutes.has_counted(terminal, cause, time.round_down(1m))
}

// Whether this event begins one of the terminal's outages.
spec fn is_new_drop(event: Event, terminal: Int, status: Status) -> Bool {
  event.terminal == terminal
    and (event.outcome is :lost(_, _) or (event.outcome is :refused(_) and status is :newly_active))
}

// Whether every drop that `earlier` had counted, for a terminal or for a minute, is still counted.
spec fn Tally.keeps_drops_of(self, earlier: Tally) -> Bool {
  @terminals.size == earlier.terminals.size
    and @minutes.list.size >= earlier.minutes.list.size
    and every terminal, totals in earlier.terminals {
      every cause: Cause {
        if totals.time_dropped.has(cause) { @terminals[terminal].time_dropped.has(cause) }
      }
    }
    and every index, minute in earlier.minutes.list {
      @minutes.list[index].start == minute.start
        and @minutes.list[index].dropped >= minute.dropped
        and @minutes.list[index].no_free_slot >= minute.no_free_slot
    }
}

pub fn Tally.new(satellites: Size, terminals: Size) -> Tally {
  Tally {
    satellites: List.filled(satellites, SatelliteTotals {}),
    terminals: List.filled(terminals, TerminalTotals {}),
  }
}

// Adds the step that begins at `time`. Steps have to come in order.
pub fn Tally.add_step(
  edit self,
  time: Duration,
  length: Duration,
  statuses: [Status],
  events: [Event],
  occupied: [Size],
) {
  require statuses.size == @terminals.size

  // Every drop is counted, however short it is.
  claim every event in events {
    if event.outcome is :lost(_, cause) | :refused(cause) {
      @has_counted(event.terminal, cause, time)
    }
  }

  // The report lists a terminal as dropped by this count, so it has to be exact.
  claim every terminal, totals in old @terminals {
    @terminals[terminal].drops
      == totals.drops + events.count(event => is_new_drop(event, terminal, statuses[terminal]))
  }

  claim @keeps_drops_of(old self)

  for event in events {
    match event.outcome {
      :connected(_) | :went_idle(_) => {}
      :handed_over(from, to) => {
        @satellites[from].handovers_out += 1
        @satellites[to].handovers_in += 1
      }
      :lost(_, cause) => {
        @terminals[event.terminal].drops += 1
        @count_as_dropped(event.terminal, cause, time, 0s)
      }
      :refused(cause) => {
        if statuses[event.terminal] is :newly_active { @terminals[event.terminal].drops += 1 }
        @count_as_dropped(event.terminal, cause, time, length)
      }
    }
  }

  for satellite, used in occupied {
    edit totals = @satellites[satellite]
    totals.peak_slots = max(totals.peak_slots, used)
  }
}

fn Tally.count_as_dropped(
  edit self,
  terminal: Size,
  cause: Cause,
  time: Duration,
  length: Duration,
) {
  claim @has_counted(terminal, cause, time) and @keeps_drops_of(old self)
  claim every other, totals in old @terminals { @terminals[other].drops == totals.drops }
  claim every other: Size {
    every earlier: Cause {
      if (old self).has_counted(other, earlier, time) { @has_counted(other, earlier, time) }
    }
  }

  @terminals[terminal].time_dropped.get_or_insert(cause, 0s) += length
  @minutes.enter(time.round_down(1m), totals: ())
  @minutes.count_drop(terminal, cause)
}

// Returns up to `count` minutes, with the most dropped terminals first. The earlier wins a tie.
pub fn Tally.worst_minutes(self, count: Int) -> List<Minute> {
  claim result.size == min(count, @minutes.list.size)
    and every listed in result { @minutes.list.has(listed) }
  claim every index in 1..result.size { result[index - 1].dropped >= result[index].dropped }

  // No minute is left out that's worse than one that's listed.
  claim every minute in @minutes.list {
    result.has(minute) or every listed in result { listed.dropped >= minute.dropped }
  }

  var ranked = @minutes.list.sorted_by(minute => -minute.dropped)
  ranked.truncate(count)
  ranked
}
