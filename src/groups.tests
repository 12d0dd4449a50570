import ./helpers { slots_add_up, table_with }

fn request(terminal: Size, leaving: Size?, visible: List<Size>) -> Request {
  Request { terminal, leaving, visible, needed_since: 0s }
}

test "terminals share a group if a chain of satellites joins them" {
  requests = [
    request(0, none, [0, 1]),
    request(1, none, [5]),
    request(2, 2, [3]),
    request(3, none, []),
    request(4, none, [1, 2]),
    request(5, 6, []),
  ]

  expect independent_groups(requests).map(group => group.map(each => each.terminal))
    == [[0, 2, 4], [1], [3], [5]]
}

type Satellite = Int where 0 <= it <= 7
data Wish { leaving: Satellite?, best: Satellite?, next_best: Satellite? }

// Each satellite has two slots, so a terminal that would be its third starts without one.
fn requests_for(wishes: [Wish]) -> List<Request> {
  var requests = List<Request>()
  for terminal, wish in wishes {
    has_room = requests.count(each => each.leaving == wish.leaving) < 2
    leaving = if has_room { wish.leaving } else { none }
    var visible = List<Size>()
    for choice in [wish.best, wish.next_best] {
      if choice is some(satellite) and leaving != satellite { visible.push(satellite) }
    }

    requests.push(request(terminal, leaving, visible))
  }

  requests
}

test "however the cores interleave, the result is that of one long queue" (wishes: List<Wish>) {
  requests = requests_for(wishes.first_items(12))
  links = requests.map(each => each.leaving)
  (in_turn, expected_links) = with Beams = table_with(links, satellites: 8, slots: 2) {
    (handover.settle(requests), Beams.snapshot().links)
  }

  with Beams = table_with(links, satellites: 8, slots: 2) {
    events = always(
      () => slots_add_up(Beams.snapshot()),
      () => simulate(only: [], () => settle_in_parallel(requests)),
    )

    expect events.sorted_by(each => each.terminal) == in_turn.sorted_by(each => each.terminal)
    expect Beams.snapshot().links == expected_links
  }
}
