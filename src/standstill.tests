import ./helpers { asks }

// Each terminal is stuck on a satellite, and sees a list of others.
fn giving_up(terminals: [(Size, List<Size>)]) -> List<Size> {
  requests = List.filled_by(terminals.size, terminal => {
    (leaving, sees) = terminals[terminal]
    asks(terminal, leaving, sees)
  })

  stuck = requests.filter_map(request => request.as_leaver())
  Waits(stuck, List.filled(stuck.size, true)).who_gives_up().sorted()
}

test "those that wait for nobody give up, and those that wait for them hold on" {
  expect giving_up([(0, [1]), (1, [2]), (2, [9]), (2, [8, 9])]) == [2, 3]
}

test "the first of each ring gives up, and one that only waits for a ring holds on" {
  expect giving_up([(0, [1]), (1, [2]), (2, [1]), (3, [4]), (4, [3])]) == [1, 3]
}

test "a ring holds on while one of its terminals waits for someone outside it" {
  expect giving_up([(0, [1]), (1, [0, 2]), (2, [9])]) == [2]
  expect giving_up([(0, [1]), (1, [0, 2]), (2, [3]), (3, [2])]) == [2]
}

test "sharing a satellite with a ring doesn't put a terminal in it" {
  expect giving_up([(0, [1]), (1, [0]), (1, [9])]) == [2]
}
