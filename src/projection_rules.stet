// What the claims about a projection mean.
part of projection

// An option that's short meets the threshold if it's held until the day given, and not if it's held
// until any earlier day. With no day given, none would do.
spec fn is_held_until(
  given: Date?,
  plan: Plan,
  dates: [Date],
  usual: [Content],
  with_option: [Content],
) -> Bool {
  if plan.is_met_from(0, usual, with_option) { return given is none }
  (given is none
      or any at, date in dates { given == date and plan.is_met_from(at, usual, with_option) })
    and every at, date in dates {
      if plan.is_met_from(at, usual, with_option) { given is some(until) and until <= date }
    }
}
