import ./helpers { asks, slots_add_up, table_with }

test "terminals share a group if a chain of satellites joins them" {
  requests = [
    asks(0, leaving: none, sees: [0, 1]),
    asks(1, leaving: none, sees: [5]),
    asks(2, leaving: 2, sees: [3]),
    asks(3, leaving: none, sees: []),
    asks(4, leaving: none, sees: [1, 2]),
    asks(5, leaving: 6, sees: []),
  ]

  expect independent_groups(requests).map(group => group.map(each => each.terminal))
    == [[0, 2, 4], [1], [3], [5]]
}

type Satellite = Int where 0 <= it <= 7
data Wish { leaving: Satellite?, best: Satellite?, next_best: Satellite? }

// Each satellite has two slots, so a terminal that would be its third starts without one.
fn requests_for(wishes: [Wish]) -> List<Request> {
  var requests = List<Request>()
  for terminal, wish in wishes {
    has_room = requests.count(each => each.leaving == wish.leaving) < 2
    leaving = if has_room { wish.leaving } else { none }
    var visible = List<Size>()
    for choice in [wish.best, wish.next_best] {
      if choice is some(satellite) and leaving != satellite { visible.push(satellite) }
    }

    requests.push(asks(terminal, leaving, sees: visible))
  }

  requests
}

test "however the cores interleave, the result is that of one long queue" (wishes: List<Wish>) {
  requests = requests_for(wishes.first_items(12))
  links = requests.map(each => each.leaving)
  (in_turn, expected_links) = with Beams = table_with(links, satellites: 8, slots: 2) {
    (handover.settle(requests), Beams.snapshot().links)
  }

  with Beams = table_with(links, satellites: 8, slots: 2) {
    events = always(
      () => slots_add_up(Beams.snapshot()),
      () => simulate(only: [], () => settle_in_parallel(requests)),
    )

    expect events.sorted_by(each => each.terminal) == in_turn.sorted_by(each => each.terminal)
    expect Beams.snapshot().links == expected_links
  }
}
