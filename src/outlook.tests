const behind = Content { value: 1000, regional: 700 }

test "a model that's behind needs more than its threshold, rounded up" {
  expect share_needed(behind, 1000, 7500) == :share(8000)
  expect share_needed(behind, 3000, 7500) == :share(7667)
  expect foreign_allowed(behind, 3000, 7500) == 700
}

test "the threshold goes out of reach by one cent" {
  expect share_needed(behind, 200, 7500) == :share(10_000)
  expect foreign_allowed(behind, 200, 7500) == 0
  expect share_needed(behind, 199, 7500) == :out_of_reach
  expect foreign_allowed(behind, 199, 7500) == -1
}

test "with nothing left to build, the year is decided" {
  expect share_needed(behind, 0, 7500) == :out_of_reach
  expect share_needed(behind, 0, 7000) == :nothing
}

test "the largest forecast is exact" {
  largest = forecast(max_units, max_cents, 1)
  expect share_needed(behind, largest, 7500) == :share(7501)
}

expect forecast(10, 1000, 3) == 3333
expect room_per_vehicle(1000, 3, 1000, 7) == 190
expect room_per_vehicle(0, 3, 1000, 7) == -143
expect room_per_vehicle(1000, 3, 1000, 3) == 0
