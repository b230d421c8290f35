// What the claims about a projection mean.
part of projection

// An option that's short meets the threshold if it's held until the day given, and not if it's held
// until any earlier day. With no day given, none would do.
spec fn is_held_until(
  given: Date?,
  plan: Plan,
  dates: [Date],
  usual: [Content],
  with_option: [Content],
) -> Bool {
  if plan.is_met_from(0, usual, with_option) { return given is none }
  (given is none
      or any at, date in dates { given == date and plan.is_met_from(at, usual, with_option) })
    and every at, date in dates {
      if plan.is_met_from(at, usual, with_option) { given is some(until) and until <= date }
    }
}

// What one of each of the month's items would be worth if it were built on this date.
spec fn worth_with(option: Option, month: Month, register: Register, date: Date) -> [Exactly] {
  stated = month.regional_parts(register, date)
  worth_on(terms_of(option, month.bom, month.region, date, stated), month.bom)
}

// Each of the model's builds counts once.
spec fn value_in(builds: [Build], model: Str, exact: [Exactly]) -> Int {
  builds.sum(build => if build.model == model {
    build.units * (exact.get(build.vehicle)?.value else 0)
  } else {
    0
  })
}

spec fn foreign_in(builds: [Build], model: Str, exact: [Exactly]) -> Int {
  builds.sum(build => if build.model == model {
    build.units * (exact.get(build.vehicle)?.foreign else 0)
  } else {
    0
  })
}

spec fn built_value(days: [Day], model: Str, exact: [Exactly]) -> Int {
  days.sum(day => value_in(day.builds, model, exact))
}

spec fn built_foreign(days: [Day], model: Str, exact: [Exactly]) -> Int {
  days.sum(day => foreign_in(day.builds, model, exact))
}

// For each date, the content of all of the model's vehicles of the month, if they were built then.
spec fn are_days(
  days: [Content],
  model: Str,
  option: Option,
  month: Month,
  register: Register,
  dates: [Date],
) -> Bool {
  days.size == dates.size and every at, day in days {
    exact = worth_with(option, month, register, dates[at])
    day.value == built_value(month.days, model, exact)
      and day.value - day.regional == built_foreign(month.days, model, exact)
  }
}

spec fn is_outcome(
  found: Outcome,
  option: Option,
  plan: Plan,
  dates: [Date],
  usual: [Content],
  days: [Content],
) -> Bool {
  found.option == option.name
    and plan.ends_at(found.end, days)
    and is_held_until(found.held_until, plan, dates, usual, days)
}

spec fn is_projected(
  found: Projection,
  model: Str,
  plan: Plan,
  month: Month,
  register: Register,
  dates: [Date],
  tried: [Option],
) -> Bool {
  found.days == dates.size and found.outcomes.size == tried.size and any usual: [Content] {
    are_days(usual, model, Option.unchanged(), month, register, dates)
      and plan.ends_at(found.as_things_stand, usual)
      and every at, option in tried {
        any days: [Content] {
          are_days(days, model, option, month, register, dates)
            and is_outcome(found.outcomes[at], option, plan, dates, usual, days)
        }
      }
  }
}

// The rest are about the fleets and the runs that the code keeps on the way.
spec fn fleet_value(fleet: Fleet, exact: [Exactly]) -> Int {
  fleet.entry_list().sum(each => each.value * (exact.get(each.key)?.value else 0))
}

spec fn fleet_foreign(fleet: Fleet, exact: [Exactly]) -> Int {
  fleet.entry_list().sum(each => each.value * (exact.get(each.key)?.foreign else 0))
}

spec fn are_worth(worth: [Worth?], exact: [Exactly]) -> Bool {
  worth.size == exact.size and every at, each in worth { is_worth(each, exact[at]) }
}

spec fn is_content(content: Content, fleet: Fleet, exact: [Exactly]) -> Bool {
  content.value == fleet_value(fleet, exact)
    and content.value - content.regional == fleet_foreign(fleet, exact)
}

spec fn is_extended(days: [Content], before: [Content], fleet: Fleet, exact: [Exactly]) -> Bool {
  days.size == before.size + 1
    and days[..before.size] == before
    and is_content(days[before.size], fleet, exact)
}

spec fn has_one_more_day(run: Run, before: Run, fleets: [Fleet], exact: [Exactly]) -> Bool {
  run.option == before.option
    and run.contents.size == before.contents.size == fleets.size
    and every at, fleet in fleets {
      is_extended(run.contents[at], before.contents[at], fleet, exact)
    }
}

// The run has had the first `count` of the dates.
spec fn is_run(
  run: Run,
  option: Option,
  month: Month,
  register: Register,
  dates: [Date],
  count: Int,
  fleets: [Fleet],
) -> Bool {
  run.option == option.name
    and run.contents.size == fleets.size
    and every at, days in run.contents {
      days.size == count <= dates.size and every index, day in days {
        is_content(day, fleets[at], worth_with(option, month, register, dates[index]))
      }
    }
}
