import cores
import random
import ./helpers { asks, connected_count, slots_add_up, table_with }
import ./model

// Settles the requests among four satellites that have one slot each.
fn outcomes(links: [Size?], requests: [Request]) -> List<(Size, Outcome)> {
  with Beams = table_with(links, satellites: 4, slots: 1) {
    settle(requests).map(event => (event.terminal, event.outcome))
  }
}

test "a terminal moves to the best satellite that has room" {
  expect outcomes([0, 1], [asks(0, leaving: 0, sees: [1, 3, 2])]) == [(0, :handed_over(0, 3))]
}

test "a terminal waits for another's handover to make room" {
  requests = [asks(0, leaving: 0, sees: [1]), asks(1, leaving: 1, sees: [2])]
  expect outcomes([0, 1], requests) == [(1, :handed_over(1, 2)), (0, :handed_over(0, 1))]
}

test "a terminal keeps waiting while a chain of handovers makes room" {
  requests = [
    asks(0, leaving: 0, sees: [1]),
    asks(1, leaving: 1, sees: [2]),
    asks(2, leaving: 2, sees: [3]),
  ]

  expect outcomes([0, 1, 2], requests)
    == [(2, :handed_over(2, 3)), (1, :handed_over(1, 2)), (0, :handed_over(0, 1))]
}

test "a terminal that sees nothing frees its slot in time for another's handover" {
  requests = [asks(0, leaving: 0, sees: [1]), asks(1, leaving: 1, sees: [])]
  expect outcomes([0, 1], requests)
    == [(1, :lost(1, :none_in_view)), (0, :handed_over(0, 1)), (1, :refused(:none_in_view))]
}

test "a terminal is dropped if all that it sees is full" {
  expect outcomes([0, 1], [asks(0, leaving: 0, sees: [1])])
    == [(0, :lost(0, :no_free_slot)), (0, :refused(:no_free_slot))]
}

test "if two terminals need each other's slots, one is dropped and then connects again" {
  requests = [asks(0, leaving: 0, sees: [1]), asks(1, leaving: 1, sees: [0])]
  expect outcomes([0, 1], requests)
    == [(0, :lost(0, :no_free_slot)), (1, :handed_over(1, 0)), (0, :connected(1))]
}

test "in a ring of three that need each other's slots, only one is dropped" {
  requests = [
    asks(0, leaving: 0, sees: [1]),
    asks(1, leaving: 1, sees: [2]),
    asks(2, leaving: 2, sees: [0]),
  ]

  expect outcomes([0, 1, 2], requests) == [
    (0, :lost(0, :no_free_slot)),
    (2, :handed_over(2, 0)),
    (1, :handed_over(1, 2)),
    (0, :connected(1)),
  ]
}

test "a terminal waits for the slot of one that's bound to be dropped, and a newcomer doesn't get it" {
  requests = [
    asks(0, leaving: 0, sees: [1], since: 1m),
    asks(1, leaving: 1, sees: [2], since: 1m),
    asks(3, leaving: none, sees: [1], since: 0m),
  ]

  expect outcomes([0, 1, 2, none], requests) == [
    (1, :lost(1, :no_free_slot)),
    (0, :handed_over(0, 1)),
    (3, :refused(:no_free_slot)),
    (1, :refused(:no_free_slot)),
  ]
}

test "a handover comes before a new connection" {
  requests = [
    asks(0, leaving: none, sees: [1], since: 0m),
    asks(1, leaving: 0, sees: [1], since: 1m),
  ]

  expect outcomes([none, 0], requests) == [(1, :handed_over(0, 1)), (0, :refused(:no_free_slot))]
}

test "the longest wait gets the free slot" {
  requests = [
    asks(0, leaving: none, sees: [2], since: 20s),
    asks(1, leaving: none, sees: [2], since: 10s),
  ]

  expect outcomes([none, none], requests) == [(1, :connected(2)), (0, :refused(:no_free_slot))]
}

test "of three terminals that race for the last slot, one gets it and the others keep theirs"
    with Beams = table_with([0, 1, 2], satellites: 4, slots: 1) {
  racers = List.filled_by(3, n => asks(n, leaving: n, sees: [3]))

  // If a handover could be seen halfway, there would be two connected terminals.
  found = always(
    () => slots_add_up(Beams.snapshot()) and connected_count(Beams.snapshot()) == 3,
    () => {
      simulate(only: [], () => cores.map(racers, request => claim_slot(request, :keep)))
    },
  )

  expect found.count(each => each == 3) == 1
  for terminal, link in Beams.snapshot().links { expect link == (found[terminal] else terminal) }
}

test "a newcomer only gets a terminal's old slot once that terminal has its new one"
    with Beams = table_with([0, none, none], satellites: 2, slots: 1) {
  racers = [
    asks(0, leaving: 0, sees: [1]),
    asks(1, leaving: none, sees: [0]),
    asks(2, leaving: none, sees: [1]),
  ]

  always(
    () => slots_add_up(Beams.snapshot()) and Beams.snapshot().links[0] is not none,
    () => {
      simulate(only: [], () => { _ = cores.map(racers, request => claim_slot(request, :keep)) })
    },
  )

  endings: List<List<Size?>> = [[1, 0, none], [1, none, none], [0, none, 1]]
  expect endings.has(Beams.snapshot().links)
}

test "of two terminals that race for each other's slots, only one is dropped"
    with Beams = table_with([0, 1], satellites: 2, slots: 1) {
  racers = [asks(0, leaving: 0, sees: [1]), asks(1, leaving: 1, sees: [0])]

  // If a slot could be freed between a terminal's last try and its giving up, both would be.
  always(
    () => slots_add_up(Beams.snapshot()) and connected_count(Beams.snapshot()) >= 1,
    () => {
      simulate(only: [], () => {
        _ = cores.map(racers, request => claim_slot(request, :give_up))
      })
    },
  )

  endings: List<List<Size?>> = [[none, 0], [1, none]]
  expect endings.has(Beams.snapshot().links)
}

// Returns who holds which slot among five satellites that are nearly full, and the requests of
// the terminals that need one. Most have to leave their satellite, and some have none. Each sees up
// to two others, chosen at random, so the waits form small rings and chains of any shape.
fn tangled_step(seed: u64, slots: Size) -> (List<Size?>, List<Request>) {
  var rng = random.new(seed), requests = List<Request>()
  var links = List<Size?>.filled_by(5 * slots, index => {
    if rng.below(10) == 0 { none } else { index % 5 }
  })

  rng.shuffle(edit links)
  for terminal, link in links {
    if link is not none and rng.below(4) == 0 { continue }
    var others = List<Size>.filled_by(5, satellite => satellite).filter(each => link != each)
    rng.shuffle(edit others)
    others.truncate([0, 1, 1, 1, 1, 2, 2, 2][rng.below(8)])
    requests.push(asks(terminal, leaving: link, sees: others))
  }

  (links, requests)
}

// Returns the satellites where a free slot would let this terminal move, at once or after some of
// the others have moved.
fn satellites_that_would_help(request: Request, others: [Request]) -> Set<Size> {
  var satellites = Set.of(request.visible)
  for _ in others {
    for other in others {
      if other.leaving is some(held) and satellites.has(held) { satellites.extend(other.visible) }
    }
  }

  satellites
}

// A drop is needless if a slot that the terminal could have used is freed later in the step,
// unless whoever frees it was held up by the dropped terminal's own slot.
fn check_no_needless_drop(seed: u64, slots: Size) {
  (links, requests) = tangled_step(seed, slots)
  events = with Beams = table_with(links, satellites: 5, slots) { settle(requests) }
  for index, event in events {
    :lost(from, _) = event.outcome else continue
    dropped = requests.first_where(each => each.terminal == event.terminal) else panic("it asked")
    later = requests.filter(request => events[index + 1..].any(each => {
      each.terminal == request.terminal and each.outcome is :handed_over(_, _) | :lost(_, _)
    }))

    for other in later {
      if other.leaving is some(freed) and dropped.visible.has(freed) {
        expect satellites_that_would_help(other, later).has(from)
      }
    }
  }
}

type OneToThreeSlots = Int where 1 <= it <= 3

test "no terminal is dropped if waiting would have got it a slot" (
  seed: u64,
  slots: OneToThreeSlots,
) {
  check_no_needless_drop(seed, slots)
}

test "no drop is needless in 900 tangled steps" {
  for seed in 0..300 {
    for slots in 1..=3 { check_no_needless_drop(u64(seed), slots) }
  }
}

// Returns a step in which nearly every slot is taken, and nearly every terminal has to leave for
// one of the next few satellites in a circle. Unlike a tangled step, it has only handovers, and the
// waits all point the same way. The terminals are sorted by satellite, either way round, or mixed.
// So a free slot may be passed on many times in a round, or only once.
fn circular_step(seed: u64, satellites: Size, slots: Size) -> (List<Size?>, List<Request>) {
  var rng = random.new(seed), requests = List<Request>()
  var links = List<Size?>.filled_by(satellites * slots, index => index / slots)
  for _ in 0..rng.below(4) { links[rng.below(links.size)] = none }

  match rng.below(3) {
    0 => links.reverse()
    1 => rng.shuffle(edit links)
    else => {}
  }

  reach = 1 + rng.below(satellites - 1)
  for terminal, link in links {
    from = link else continue
    if rng.below(12) == 0 { continue }
    var visible = List<Size>.filled_by(reach, ahead => (from + 1 + ahead) % satellites)
    rng.shuffle(edit visible)
    visible.truncate(if rng.below(40) == 0 { 0 } else { 1 + rng.below(3) })
    requests.push(asks(terminal, leaving: from, sees: visible))
  }

  (links, requests)
}

type Satellites = Int where 2 <= it <= 12

// Returns each terminal that left its satellite, in order, and where it went.
fn departures(
  links: [Size?],
  requests: [Request],
  satellites: Size,
  slots: Size,
) -> List<(Size, Size?)> {
  events = with Beams = table_with(links, satellites, slots) { hand_over(requests) }
  events.map(
    event => (event.terminal, if event.outcome is :handed_over(_, to) { to } else { none })
  )
}

fn check_order(seed: u64, satellites: Size, slots: Size) {
  (links, requests) = circular_step(seed, satellites, slots)
  var in_view = links.map(link => if link is some(held) { [held] } else { List<Size>() })
  for request in requests { in_view[request.terminal] = request.visible }

  expect departures(links, requests, satellites, slots) == model.departures(links, in_view, slots)
}

test "terminals move and give up in the order of the model's plain rounds" (
  seed: u64,
  satellites: Satellites,
  slots: OneToThreeSlots,
) {
  check_order(seed, satellites, slots)
}

test "the order matches the model's in 400 circular steps" {
  set_time_limit(120s)
  for seed in 0..400 {
    check_order(u64(seed), satellites: 2 + seed % 9, slots: 1 + seed % 4)
  }
}

type ManySlots = Int where 1 <= it <= 60

// Each terminal is allowed a try in each of the first two rounds, and one to give up. Its leaving
// is a reason for one more try at the satellite that it leaves, and at each that it sees.
test "terminals try only a few times each, however many slots there are" (
  seed: u64,
  satellites: Satellites,
  slots: ManySlots,
) {
  (links, requests) = circular_step(seed, satellites, slots)
  with Beams = table_with(links, satellites, slots) { _ = hand_over(requests) }
  expect Beams.move.calls.size <= requests.sum(request => 4 + request.visible.size)
}
