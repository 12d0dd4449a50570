// Who holds which satellite's beam slots. Terminals and satellites are known by their positions in
// the input, counting from 0.

pub type SlotTable {
  pub readonly slots_per_satellite: Size,
  // For each terminal, the satellite where it holds a slot. There's no way to record a second one.
  pub readonly links: List<Size?>,
  // For each satellite, how many of its slots are in use.
  pub readonly occupied: List<Size>,
}
  // No satellite has more terminals than it has slots.
  claim every satellite in 0..@occupied.size {
    @links.count(link => link == satellite) <= @slots_per_satellite
  }
  // A satellite's occupied slots are exactly those of the terminals that are linked to it.
  claim every satellite, used in @occupied { used == @links.count(link => link == satellite) }
  claim every link in @links {
    if link is some(satellite) { satellite < @occupied.size }
  }
  // The occupied slots add up to the connected terminals.
  claim @occupied.sum() == @links.count(link => link is not none)

// Returns a table in which every slot is free.
pub fn SlotTable.new(satellites: Size, terminals: Size, slots_per_satellite: Size) -> SlotTable {
  claim result.slots_per_satellite == slots_per_satellite
  claim result.occupied.size == satellites and result.links.size == terminals
  claim every link in result.links { link is none }

  SlotTable {
    slots_per_satellite,
    links: List<Size?>.filled(terminals, none),
    occupied: List<Size>.filled(satellites, 0),
  }
}

// Gives the terminal a slot on the first of these satellites that has one free, and frees the slot
// that it had. If they're all full, it returns none and changes nothing.
pub fn SlotTable.move(edit self, terminal: Size, satellites: [Size]) -> Size? {
  require terminal < @links.size, satellites.all(each => each < @occupied.size)
  claim never panics
  claim is_move(old self, self, terminal, satellites, result)

  found = try @first_with_room(satellites)
  @release(terminal)
  @occupy(terminal, found)
  found
}

// Whether the terminal now has a slot on `found`, which is the first of these satellites that had
// one free, or else they're all full and it's where it was.
pub spec fn is_move(
  before: SlotTable,
  after: SlotTable,
  terminal: Int,
  satellites: [Size],
  found: Size?,
) -> Bool {
  0 <= terminal < after.links.size and keeps_the_rest(before, after, terminal) and match found {
    some(satellite) => satellites.has(satellite)
      and after.links[terminal] == satellite
      and before.is_full_up_to(satellite, satellites)
    none => identical(after, before) and every satellite in satellites {
      after.links.count(link => link == satellite) == after.slots_per_satellite
    }
  }
}

// Whether every satellite that's listed before this one is full.
spec fn SlotTable.is_full_up_to(self, found: Size, satellites: [Size]) -> Bool {
  satellites.find(found) is some(place) and every passed in satellites[..place] {
    @links.count(link => link == passed) == @slots_per_satellite
  }
}

// Returns the first of these satellites that has a free slot.
fn SlotTable.first_with_room(self, satellites: [Size]) -> Size? {
  require satellites.all(each => each < @occupied.size)
  claim (result is none) == satellites.all(each => @occupied[each] >= @slots_per_satellite)
  claim if result is some(found) {
    satellites.has(found) and @occupied[found] < @slots_per_satellite
  }

  satellites.first_where(satellite => @occupied[satellite] < @slots_per_satellite)
}

// Gives a free slot to a terminal that has none.
fn SlotTable.occupy(edit self, terminal: Size, satellite: Size) {
  proved require terminal < @links.size, @links[terminal] is none
  proved require satellite < @occupied.size, @occupied[satellite] < @slots_per_satellite
  claim @links[terminal] == satellite
  claim keeps_the_rest(old self, self, terminal)

  @links[terminal] = satellite
  @occupied[satellite] += 1
}

// Frees the terminal's slot, if it has one.
pub fn SlotTable.release(edit self, terminal: Size) {
  require terminal < @links.size
  claim never panics
  claim @links[terminal] is none
  claim keeps_the_rest(old self, self, terminal)

  satellite = @links[terminal] else return
  @links[terminal] = none
  @occupied[satellite] -= 1
}

// Whether a change has left alone everything but this terminal's slot.
pub spec fn keeps_the_rest(before: SlotTable, after: SlotTable, terminal: Int) -> Bool {
  after.slots_per_satellite == before.slots_per_satellite
    and after.occupied.size == before.occupied.size
    and after.links.size == before.links.size
    and every other, link in after.links { other == terminal or link == before.links[other] }
}
