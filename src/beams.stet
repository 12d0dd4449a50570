// The one table of slots that all cores share. Its port is written out, and not made from the
// table's methods, so that callers can rely on the claim below.
import ./slots { SlotTable }

pub port Beams {
  first_with_room(satellites: [Size]) -> Size?
    claim if result is some(found) { satellites.has(found) }

  occupy(terminal: Size, satellite: Size)
  release(terminal: Size)
  snapshot() -> SlotTable
}

pub locked type LockedTable { pub table: SlotTable }

pub LockedTable is Beams {
  fn first_with_room(self, satellites: [Size]) -> Size? { @table.first_with_room(satellites) }
  fn occupy(edit self, terminal: Size, satellite: Size) { @table.occupy(terminal, satellite) }
  fn release(edit self, terminal: Size) { @table.release(terminal) }
  fn snapshot(self) -> SlotTable { @table }
}
