// The one table of slots that all cores share. Its port is written out, and not made from the
// table's methods, so that callers can rely on the claim below.
//
// Finding a free slot and taking it is one operation, since a proof can't carry what it knows of
// a shared table from one call to the next, even in an atomic block.
import ./slots { SlotTable }

pub port Beams {
  move(terminal: Size, satellites: [Size]) -> Size?
    claim if result is some(found) { satellites.has(found) }

  release(terminal: Size)
  snapshot() -> SlotTable
}

pub locked type LockedTable { pub table: SlotTable }

pub LockedTable is Beams {
  fn move(edit self, terminal: Size, satellites: [Size]) -> Size? {
    claim slots.is_move(old @table, @table, terminal, satellites, result)

    // allow(slow-guard): it only checks the numbers of the few satellites that one terminal sees.
    @table.move(terminal, satellites)
  }

  fn release(edit self, terminal: Size) {
    claim @table.links[terminal] is none and slots.keeps_the_rest(old @table, @table, terminal)

    @table.release(terminal)
  }

  fn snapshot(self) -> SlotTable {
    claim identical(result, @table)

    @table
  }
}
