import ./content { max_cents, max_units, whole }

const plan = Plan {
  so_far: Content { value: 100, regional: 75 },
  threshold: 7500,
  to_build: 7,
  basis_units: 2,
}

test "the totals are rounded down once, and not for each day or vehicle" {
  days = [Content { value: 5, regional: 5 }, Content { value: 6, regional: 0 }]
  expect plan.year_end(days) == WideContent { value: 119, regional: 83 }
}

test "an option starts on the first day that meets the threshold, even if a later one doesn't" {
  daily = Plan { ..plan, to_build: 4, basis_units: 1 }
  (regional, start) = each(
    ([0, 75, 75, 75], some(1)),
    ([0, 74, 76, 75], some(1)),
    ([0, 100, 50, 75], some(1)),
    ([0, 99, 50, 75], some(3)),
    ([75, 75, 75, 74], none),
  )
  usual = List.filled(4, Content { value: 100, regional: 75 })
  expect daily.earliest_start(usual, regional.map(cents => Content { value: 100, regional: cents }))
    == start
}

test "share, room and result follow the report's rules" (totals: Content, threshold: Share) {
  if totals.value == 0 { return }
  end = WideContent { value: totals.value, regional: totals.regional }
  expect end.meets(threshold) == totals.meets(threshold)
  expect end.share() == totals.share()
  expect end.room(threshold) == totals.room(threshold)
}

test "the largest projection is exact" {
  largest = Plan { ..plan, to_build: max_units, basis_units: 1 }
  end = largest.year_end(List.filled(335, Content { value: max_cents, regional: max_cents }))
  expect end.value == i128(max_cents) * max_units + 100
  expect (end.share(), end.room(whole), end.meets(whole)) == (9999, -25, false)
}
