import ./handover { Cause }

fn availability(connected_seconds: Int, active_seconds: Int) -> Int? {
  Usage { active_seconds, connected_seconds }.availability()
}

fn refusal(terminal: Size, cause: Cause) -> Event { Event { terminal, outcome: :refused(cause) } }

test "availability is rounded down, so it's only 100% if no time was lost" {
  expect availability(2, 3) == 6666
  expect availability(999_999_999, 1_000_000_000) == 9999
  expect availability(7, 7) == 10_000
  expect availability(0, 7) == 0
  expect availability(0, 0) is none
}

test "a step belongs wholly to the hour in which it begins, and an hour with no step is left out" {
  var hours = Hours()
  hours.add_step(0m, 100m, [], active: 2, connected: 2)
  hours.add_step(100m, 100m, [], active: 0, connected: 0)
  hours.add_step(200m, 10m, [refusal(0, :none_in_view)], active: 4, connected: 3)

  expect hours.periods.list.map(hour => (hour.start, hour.totals.usage.availability()))
    == [(0h, 10_000), (1h, none), (3h, 7500)]
  expect hours.whole_run == Usage { active_seconds: 240 * 60, connected_seconds: 230 * 60 }
}

test "an hour counts each dropped terminal once, and the most that were active at one step" {
  var hours = Hours()
  hours.add_step(0m, 30m, [refusal(0, :none_in_view), refusal(1, :none_in_view)], 3, connected: 1)
  hours.add_step(30m, 30m, [refusal(0, :no_free_slot)], 2, connected: 1)
  hours.add_step(60m, 30m, [refusal(0, :none_in_view)], 1, connected: 0)

  expect hours.periods.list.map(hour => (hour.totals.peak_active, hour.dropped, hour.no_free_slot))
    == [(3, 2, 1), (1, 1, 0)]
}

test "availability is exact for millions of terminals over thousands of years" {
  var hours = Hours()
  hours.add_step(0s, 24h * 365 * 30_000, [], active: 30_000_000, connected: 29_999_999)
  expect hours.whole_run.availability() == 9999
}
