import ./handover { Outcome }

// Adds up steps of 30 s, among two satellites and three terminals.
fn tally_of(steps: [List<(Size, Outcome)>]) -> Tally {
  var tally = Tally(satellites: 2, terminals: 3)
  for index, step in steps {
    events = step.map(((terminal, outcome)) => Event { terminal, outcome })
    status: Status = if index == 0 { :newly_active } else { :still_active }
    tally.add_step(30s * index, 30s, [status; 3], events, [0, 0])
  }

  tally
}

test "a handover counts at both satellites, and a first connection at neither" {
  tally = tally_of([
    [(0, :connected(0)), (1, :connected(0))],
    [(0, :handed_over(0, 1)), (1, :handed_over(0, 1))],
    [(0, :handed_over(1, 0))],
  ])

  expect tally.satellites.map(each => (each.handovers_in, each.handovers_out)) == [(1, 2), (2, 1)]
  expect tally.terminals.all(each => each == TerminalTotals {})
  expect tally.worst_minutes(10).is_empty()
}

test "a satellite's peak is the most slots that it ever had in use" {
  var tally = Tally(satellites: 2, terminals: 0)
  tally.add_step(0s, 1s, [], [], [3, 1])
  tally.add_step(1s, 1s, [], [], [2, 4])
  expect tally.satellites.map(each => each.peak_slots) == [3, 4]
}

test "an outage is one drop, however long it lasts, and its time is split by cause" {
  tally = tally_of([
    [(0, :refused(:none_in_view))],
    [(0, :connected(0))],
    [(0, :lost(0, :no_free_slot)), (0, :refused(:no_free_slot))],
    [(0, :refused(:no_free_slot))],
    [(0, :refused(:none_in_view))],
    [(0, :refused(:no_free_slot))],
  ])

  time_dropped = Map<Cause, Duration>.of_pairs([(:no_free_slot, 90s), (:none_in_view, 60s)])
  expect tally.terminals[0] == TerminalTotals { drops: 2, time_dropped }
}

test "going idle ends an outage, and being refused on coming back is a new drop" {
  var tally = Tally(satellites: 0, terminals: 1)
  refused = Event { terminal: 0, outcome: :refused(:no_free_slot) }
  tally.add_step(0m, 1m, [:newly_active], [refused], [])
  tally.add_step(1m, 1m, [:newly_idle], [Event { terminal: 0, outcome: :went_idle(none) }], [])
  tally.add_step(2m, 1m, [:newly_active], [refused], [])
  tally.add_step(3m, 1m, [:still_active], [refused], [])

  expect tally.terminals[0].drops == 2 and tally.terminals[0].time_dropped.get(:no_free_slot) == 3m
  expect tally.worst_minutes(10).map(minute => minute.start) == [0m, 2m, 3m]
}

test "a terminal that connects again in the same step still counts as dropped" {
  tally = tally_of([[(0, :connected(0))], [(0, :lost(0, :no_free_slot)), (0, :connected(1))]])
  expect tally.terminals[0].drops == 1 and tally.terminals[0].time_dropped.get(:no_free_slot) == 0s
  expect tally.worst_minutes(1) == [Minute { start: 0m, dropped: 1, no_free_slot: 1, totals: () }]
}

test "minutes count each terminal once, and are ranked with the earlier of a tie first" {
  tally = tally_of([
    [(0, :refused(:none_in_view))],
    [(0, :refused(:no_free_slot))],
    [],
    [],
    [(0, :refused(:no_free_slot)), (1, :refused(:none_in_view))],
    [(0, :refused(:no_free_slot)), (2, :refused(:no_free_slot))],
    [(2, :refused(:none_in_view))],
  ])

  expect tally.worst_minutes(10) == [
    Minute { start: 2m, dropped: 3, no_free_slot: 2, totals: () },
    Minute { start: 0m, dropped: 1, no_free_slot: 1, totals: () },
    Minute { start: 3m, dropped: 1, no_free_slot: 0, totals: () },
  ]
  expect tally.worst_minutes(2).map(minute => minute.start) == [2m, 0m]
}
