test "a cent short of the threshold is short, and isn't shown as reaching it" {
  short = Content { value: 1_000_000_000_000, regional: 749_999_999_999 }
  expect not short.meets(7500)
  expect short.share() == 7499
  expect short.room(7500) == -1
}

test "exactly the threshold is enough, and leaves no room" {
  exact = Content { value: 400, regional: 300 }
  expect exact.meets(7500) and exact.share() == 7500 and exact.room(7500) == 0
}

test "room leaves out a fraction of a cent" {
  expect Content { value: 101, regional: 80 }.room(7500) == 4
}

test "the largest year is exact" {
  largest = Content { value: 12 * max_cents, regional: 12 * max_cents - 1 }
  expect not largest.meets(whole) and largest.share() == 9999 and largest.room(whole) == -1
}

expect Content { value: 0, regional: 0 }.share() is none
