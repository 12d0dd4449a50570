// Whose turn it is, among terminals that have to leave their satellites and have failed once.
//
// They take turns in order, round after round. But a crowded step can have thousands of rounds in
// which few move, so this skips the turns of terminals whose satellites must all still be full.
// Those would change nothing. Terminals are known by their places, as in Stuck.
import bitset { BitSet }
import sorted { SortedSet }
import ./handover { Fallback, Leaver }
import ./standstill { Waits }
import ./stuck { Stuck }

pub type Rounds {
  stuck: Stuck,
  lines: Map<Size, Line>,  // For each satellite that one of them sees.
  may_have_room: BitSet = BitSet(),  // Satellites that freed a slot, until they're found full.
  due: SortedSet<Size>,  // Who's owed a turn, such as the next in line for those.
  next_place: Size = 0,  // How far this round has come.
  giving_up: Set<Size> = Set(),  // Who was chosen at the last standstill.
  waits: Waits? = none,  // Made at the first standstill, since few terminals may be left by then.
}

pub data Turn { place: Size, fallback: Fallback }

// The terminals that see a satellite, in order.
type Line {
  places: List<Size> = [],
  // Indexes into `places`. They include everyone who's still stuck, but one that has left is only
  // removed when a search meets it, which saves visiting every line that it stood in.
  may_be_stuck: BitSet = BitSet(),
}

// In the first of these rounds, everybody has a turn.
pub fn Rounds.new(leavers: [Leaver]) -> Rounds {
  var lines = Map<Size, Line>(), due = SortedSet<Size>()
  for place, leaver in leavers {
    _ = due.add(place)
    for satellite in leaver.request.visible {
      edit line = lines.get_or_insert_by(satellite, () => Line {})
      line.may_be_stuck.add(line.places.size)
      line.places.push(place)
    }
  }

  Rounds { stuck: Stuck(leavers), lines, due }
}

// Returns none once everybody has left. Follow each turn with `record_stay` or `record_departure`.
pub fn Rounds.next_turn(edit self) -> Turn? {
  if @stuck.is_empty() { return none }
  if @due.is_empty() { @break_standstill() }

  place =
    @due.iter().at_least(@next_place).first() else @due.first() else panic("somebody gives up")
  _ = @due.remove(place)
  @next_place = place + 1
  Turn { place, fallback: if @giving_up.has(place) { :give_up } else { :keep } }
}

// A whole round would move nobody, so this begins one in which some give up.
fn Rounds.break_standstill(edit self) {
  var waits = @waits.take() else Waits(@stuck)
  places = waits.who_gives_up(@stuck)
  @waits = waits
  @giving_up = Set.of(places)
  @due = SortedSet.of(places)
  @next_place = 0
}

// Records that the terminal found all its satellites full, and kept its slot.
pub fn Rounds.record_stay(edit self, place: Size) {
  for satellite in @stuck.leavers[place].request.visible { @may_have_room.remove(satellite) }
}

// Records that the terminal has moved or given up. Its slot goes on offer, and any other offer
// that it had passes down the line.
pub fn Rounds.record_departure(edit self, place: Size) {
  @stuck.remove(place)
  if edit @waits is some(waits) { waits.remove(place, @stuck) }

  leaver = @stuck.leavers[place]
  @offer(leaver.from)
  for satellite in leaver.request.visible {
    if @may_have_room.has(satellite) { @offer(satellite) }
  }
}

// Gives a turn to the next terminal that sees the satellite, in this round or else in the next.
fn Rounds.offer(edit self, satellite: Size) {
  edit line = @lines.get(satellite) else return
  @may_have_room.add(satellite)
  place = line.first_from(@next_place, @stuck) else line.first_from(0, @stuck) else return
  _ = @due.add(place)
}

// Returns the first terminal in the line that's still stuck, from this place on.
fn Line.first_from(edit self, start: Size, stuck: Stuck) -> Size? {
  var index = @places.partition_point(place => place < start)
  loop {
    index = try @may_be_stuck.first_from(index)
    if stuck.has(@places[index]) { return @places[index] }
    @may_be_stuck.remove(index)
  }
}
