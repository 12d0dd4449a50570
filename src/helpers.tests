import ./beams { LockedTable }
import ./slots { SlotTable }

// Returns a table in which each terminal holds a slot on the satellite that's listed for it.
pub fn table_with(links: [Size?], satellites: Size, slots: Size) -> LockedTable {
  var table = SlotTable(satellites, links.size, slots)
  for terminal, link in links {
    if link is some(satellite) { table.occupy(terminal, satellite) }
  }

  LockedTable { table }
}

pub fn connected_count(table: SlotTable) -> Int { table.links.count(link => link is not none) }

// No satellite is over its limit, and the occupied slots match the connected terminals.
pub fn slots_add_up(table: SlotTable) -> Bool {
  table.occupied.all(used => used <= table.slots_per_satellite)
    and table.occupied.sum() == connected_count(table)
}
