fn window(from: TimeOfDay, until: TimeOfDay) -> Window { Window { from, until } }

test "a window includes its start and not its end, on every day" {
  midnight = 24h * each(0, 1, 1_000_000)
  expect [9h - 1s, 9h, 17h - 1s, 17h].map(time => is_active([window(9h, 17h)], midnight + time))
    == [false, true, true, false]
}

test "a window that runs past midnight covers the run's beginning too" {
  expect [0h, 2h - 1s, 2h, 22h - 1s, 22h, 24h, 26h].map(time => is_active([window(22h, 2h)], time))
    == [true, true, false, false, true, true, false]
}

test "a window that ends at midnight leaves it out, whether that's 00:00 or 24:00" {
  windows = [window(22h, each(0h, 24h))]
  expect [0h, 24h - 1s, 24h].map(time => is_active(windows, time)) == [false, true, false]
}

test "windows can come in any order, and overlap or touch" {
  windows = [window(4h, 5h), window(1h, 3h), window(2h, 4h)]
  expect List.filled_by(6, hour => is_active(windows, 1h * hour))
    == [false, true, true, true, true, false]
}

test "a terminal with no windows is always active" {
  expect status([], 0s, 1m) == :newly_active and status([], 1m, 1m) == :still_active
}

test "a status is new at the first step, and when it differs from the last step's" {
  expect List.filled_by(5, hour => status([window(2h, 4h)], 1h * hour, 1h))
    == [:newly_idle, :still_idle, :newly_active, :still_active, :newly_idle]
  expect status([window(22h, 2h)], 0s, 1h) == :newly_active
}

test "a window or a gap between two steps isn't seen" {
  expect status([window(10m, 20m)], 30m, 30m) == :still_idle
  expect status([window(20m, 10m)], 30m, 30m) == :still_active
}
