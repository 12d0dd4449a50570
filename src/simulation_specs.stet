// The terms that simulation.stet's claims use, and a proof that follows from those claims. Nothing
// here runs.
part of simulation

spec fn has_gone_idle(events: [Event], terminal: Int) -> Bool {
  any event in events {
    event.terminal == terminal and event.outcome is :went_idle(_)
  }
}

spec fn Scenario.is_active(self, terminal: Int, time: Duration) -> Bool {
  0 <= terminal < @terminals.size and demand.wants_slot(@terminals[terminal].windows, time)
}

spec fn Scenario.goes_idle(self, terminal: Int, time: Duration) -> Bool {
  time >= @step and @is_active(terminal, time - @step) and not @is_active(terminal, time)
}

spec fn Scenario.is_above_minimum(self, terminal: Int, satellite: Int, time: Duration) -> Bool {
  0 <= terminal < @terminals.size
    and 0 <= satellite < @satellites.size
    and @satellites[satellite].orbit.is_above(@min_elevation_deg, @terminals[terminal].site, time)
}

spec fn Scenario.is_in_view(self, terminal: Int, satellite: Int, time: Duration) -> Bool {
  0 <= terminal < @terminals.size
    and 0 <= satellite < @satellites.size
    and @satellites[satellite].orbit.is_in_view(@min_elevation_deg, @terminals[terminal].site, time)
}

// Whether the satellite will be above the minimum when the stay is over, wherever it is now.
spec fn Scenario.is_lasting(self, terminal: Int, satellite: Int, time: Duration) -> Bool {
  @min_stay is some(stay) and @is_above_minimum(terminal, satellite, time + stay)
}

spec fn Scenario.has_lasting_first(
  self,
  terminal: Int,
  satellites: [Size],
  time: Duration,
) -> Bool {
  every place, satellite in satellites {
    if @is_lasting(terminal, satellite, time) {
      every better in satellites[..place] { @is_lasting(terminal, better, time) }
    }
  }
}

// Whether the terminal holds a slot on a satellite that's in view.
spec fn Scenario.can_stay(self, table: SlotTable, terminal: Int, time: Duration) -> Bool {
  0 <= terminal < table.links.size
    and table.links[terminal] is some(satellite)
    and @is_in_view(terminal, satellite, time)
}

// A terminal that takes its turn while a lasting satellite has a free slot gets a slot on a lasting
// satellite. This puts together what run_step claims of each move, and what the table claims.
pub proof fn gets_a_lasting_slot(
  scenario: Scenario,
  time: Duration,
  terminal: Size,
  satellites: [Size],
  before: SlotTable,
  after: SlotTable,
  found: Size?,
  free: Size,
) {
  require every satellite in 0..scenario.satellites.size {
    if scenario.is_in_view(terminal, satellite, time) { satellites.has(satellite) }
  }

  require scenario.has_lasting_first(terminal, satellites, time)
  require slots.is_move(before, after, terminal, satellites, found)
  require scenario.is_in_view(terminal, free, time) and scenario.is_lasting(terminal, free, time)
  require before.links.count(link => link == free) < before.slots_per_satellite
  claim found is some(taken)
    and after.links[terminal] == taken
    and scenario.is_lasting(terminal, taken, time)
}
