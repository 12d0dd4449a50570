// Who's still stuck, among the terminals that failed to leave their satellites in a step's first
// round. This is the one record of that. The rounds' lines and the standstill's hosts are only ways
// to look these terminals up by satellite.
import ./handover { Leaver }

// A terminal is known by its place in the order of turns, which it keeps when others leave.
pub type Stuck {
  pub readonly leavers: [Leaver],  // By place, whether or not they have left since.
  is_stuck: List<Bool>,
  count: Size,  // It's needed at every turn, which is too often to count them.
}
  claim @is_stuck.size == @leavers.size and @count == @is_stuck.count(each => each)

pub fn Stuck.new(leavers: [Leaver]) -> Stuck {
  Stuck { leavers, is_stuck: List.filled(leavers.size, true), count: leavers.size }
}

pub fn Stuck.has(self, place: Size) -> Bool { @is_stuck[place] }

pub fn Stuck.is_empty(self) -> Bool { @count == 0 }

pub fn Stuck.remove(edit self, place: Size) {
  require @has(place)

  @is_stuck[place] = false
  @count -= 1
}
