expect share_out(600, [100, 200, 300]) == [100, 200, 300]
expect share_out(100, [500, 500, 500]) == [33, 33, 34]
expect share_out(0, [7, 9]) == [0, 0]

test "an entry with no weight gets nothing, even when a cent is being carried" {
  expect share_out(1, [1, 0, 1, 0]) == [0, 0, 1, 0]
}

test "a billion dollars is shared without overflow" {
  billion = 100_000_000_000
  expect share_out(billion, [billion, 3 * billion]) == [25_000_000_000, 75_000_000_000]
}
