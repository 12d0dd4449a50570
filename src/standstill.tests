import random
import ./helpers { asks }

// Each terminal is stuck on a satellite, and sees a list of others.
fn giving_up(terminals: [(Size, List<Size>)]) -> List<Size> {
  requests = List.filled_by(terminals.size, terminal => {
    (leaving, sees) = terminals[terminal]
    asks(terminal, leaving, sees)
  })

  leavers = requests.filter_map(request => request.as_leaver())
  stuck = Stuck(leavers)
  Waits(stuck).who_gives_up(stuck).sorted()
}

test "those that wait for nobody give up, and those that wait for them hold on" {
  expect giving_up([(0, [1]), (1, [2]), (2, [9]), (2, [8, 9])]) == [2, 3]
}

test "the first of each ring gives up, and one that only waits for a ring holds on" {
  expect giving_up([(0, [1]), (1, [2]), (2, [1]), (3, [4]), (4, [3])]) == [1, 3]
}

test "a ring holds on while one of its terminals waits for someone outside it" {
  expect giving_up([(0, [1]), (1, [0, 2]), (2, [9])]) == [2]
  expect giving_up([(0, [1]), (1, [0, 2]), (2, [3]), (3, [2])]) == [2]
}

test "sharing a satellite with a ring doesn't put a terminal in it" {
  expect giving_up([(0, [1]), (1, [0]), (1, [9])]) == [2]
}

type Terminals = Int where 1 <= it <= 30

test "waits that are kept up to date as terminals leave agree with waits that are made anew" (
  seed: u64,
  terminals: Terminals,
) {
  var rng = random.new(seed)
  requests = List.filled_by(terminals, terminal => {
    leaving = rng.below(6)
    others = List<Size>.filled_by(8, satellite => satellite).filter(each => each != leaving)
    asks(terminal, leaving, sees: others.filter(_ => rng.below(4) == 0))
  })

  leavers = requests.filter_map(request => request.as_leaver())
  var stuck = Stuck(leavers), places = List<Size>.filled_by(terminals, place => place)
  var waits = Waits(stuck)
  rng.shuffle(edit places)
  for place in places {
    stuck.remove(place)
    waits.remove(place, stuck)
    expect waits.who_gives_up(stuck).sorted() == Waits(stuck).who_gives_up(stuck).sorted()
    expect waits.hosts.flat_map(host => host.residents.keys()).sorted()
      == places.filter(each => stuck.has(each)).sorted()
  }
}
