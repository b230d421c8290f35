// Projects each model's year to its end, by building its basis month again on each day to come.
import time { Date, YearMonth }
import ./content { Content, Units }
import ./figures { Figures, TooLarge }
import ./ledger { Facts }
import ./month { Build, Day, Month }
import ./options { Option }
import ./standing { Standing, total }
import ./statements { Register, which_are_regional }
import ./trial { Baseline, Exactly, Trial, Worth, is_worth, terms_of, worth_on }
import ./year_end { Plan, YearEnd }

part projection_rules

// The first day on which a subassembly's status isn't as things stand, and what it is instead.
pub data StatusChange { subassembly: Text, from: Date, is_originating: Bool }

// Only an option that's short has `held_until`, and only if there's a day that would do.
pub data Outcome { option: Text, end: YearEnd, held_until: Date?, changes: List<StatusChange> }

// There's an outcome for each option, in order.
pub data Projection { days: Size, as_things_stand: YearEnd, outcomes: List<Outcome> }

// The projection of each of these models that has vehicles still to build. Each basis month is
// worked out once, for all of its models.
pub fn by_model(facts: Facts, standings: [Standing], tried: [Option]) -> Map<Text, Projection> {
  var plans = Map<YearMonth, List<(Text, Plan)>>()
  for each in standings {
    :remaining(rest, _) = each.future() else continue
    plan = Plan {
      so_far: total(each.months),
      threshold: each.threshold,
      to_build: rest.units,
      basis_units: rest.basis.figures.units,
    }

    plans.get_or_insert(rest.basis.month, []).push((each.model, plan))
  }

  var by_name = Map<Text, Projection>()
  for basis, its_plans in plans {
    for at, found in from_month(facts.month(basis), facts, its_plans, tried) {
      by_name[its_plans[at].0] = found
    }
  }

  by_name
}

// The projections of models that all have this month as their basis, in order.
fn from_month(
  month: Month,
  facts: Facts,
  plans: [(Text, Plan)],
  tried: [Option],
) -> List<Projection> {
  claim if succeeds {
    result.size == plans.size and every at, found in result {
      is_projected(
        found,
        plans[at].0,
        plans[at].1,
        month,
        facts.register,
        facts.days_to_come(month.month.year),
        tried,
      )
    }
  }

  dates = facts.days_to_come(month.month.year)
  fleets = plans.map(((model, _)) => fleet_of(model, month))
  runs = work_out(month, facts.register, dates, fleets, [Option.unchanged()] + tried)
  var found = List<Projection>()
  for at, (model, plan) in plans {
    invariant found.size == at,
      every done, each in found {
        is_projected(each, plans[done].0, plans[done].1, month, facts.register, dates, tried)
      }

    usual = runs[0].contents[at]
    is_inside = month.bom.all_parts_of(fleets[at].keys())
    outcomes = runs[1..].map(run => Outcome {
      option: run.option,
      end: plan.year_end(run.contents[at]),
      held_until: held_until(plan, dates, usual, run.contents[at]),
      changes: run.changes_among(is_inside),
    })

    prove are_days(usual, model, Option.unchanged(), month, facts.register, dates)
    prove every index, option in tried {
      are_days(runs[index + 1].contents[at], model, option, month, facts.register, dates)
        and is_outcome(outcomes[index], option, plan, dates, usual, runs[index + 1].contents[at])
    }

    found.push(Projection { days: dates.size, as_things_stand: plan.year_end(usual), outcomes })
  }

  found
}

fn held_until(plan: Plan, dates: [Date], usual: [Content], with_option: [Content]) -> Date? {
  require dates.size == usual.size == with_option.size
  proved require every later in 0..dates.size, earlier in 0..later { dates[earlier] < dates[later] }
  claim is_held_until(result, plan, dates, usual, with_option)

  if plan.year_end(with_option).meets(plan.threshold) { return none }
  dates[try plan.earliest_start(usual, with_option)]
}

// A model's vehicles of one month: how many were built, by position in the bill.
type Fleet = Map<Size, Units>

fn fleet_of(model: Str, month: Month) -> Fleet {
  claim every exact: [Exactly] {
    fleet_value(result, exact) == built_value(month.days, model, exact)
  }

  claim every exact: [Exactly] {
    fleet_foreign(result, exact) == built_foreign(month.days, model, exact)
  }

  var fleet = Fleet()
  for day in month.days { add_builds(edit fleet, model, day.builds) }

  fleet
}

fn add_builds(edit fleet: Fleet, model: Str, builds: [Build]) {
  claim every exact: [Exactly] {
    fleet_value(fleet, exact) == fleet_value(old fleet, exact) + value_in(builds, model, exact)
  }

  claim every exact: [Exactly] {
    fleet_foreign(fleet, exact)
      == fleet_foreign(old fleet, exact) + foreign_in(builds, model, exact)
  }

  for done, build in builds {
    invariant every exact: [Exactly] {
      fleet_value(fleet, exact)
        == fleet_value(old fleet, exact) + value_in(builds[..done], model, exact)
    }

    invariant every exact: [Exactly] {
      fleet_foreign(fleet, exact)
        == fleet_foreign(old fleet, exact) + foreign_in(builds[..done], model, exact)
    }

    if build.model == model { fleet.get_or_insert(build.vehicle, 0) += build.units }
  }
}

// What an option gives: each fleet's content on each day, and the changes by position in the bill.
data Run { option: Text, contents: List<List<Content>>, changes: Map<Size, StatusChange> = Map() }

// A day as things stand is worked out once, for all of the options.
fn work_out(
  month: Month,
  register: Register,
  dates: [Date],
  fleets: [Fleet],
  tried: [Option],
) -> List<Run> {
  claim if succeeds {
    result.size == tried.size and every at, run in result {
      is_run(run, tried[at], month, register, dates, dates.size, fleets)
    }
  }

  trials = tried.map(option => Trial.new(month.bom, month.region, option))
  var runs = tried.map(option => Run { option: option.name, contents: fleets.map(_ => []) })
  for index, origins in month.origins_on(register, dates) {
    day = Baseline.new(month.bom, dates[index], which_are_regional(origins))
    for at, trial in trials {
      invariant runs.size == tried.size,
        every each, run in runs {
          is_run(
            run,
            tried[each],
            month,
            register,
            dates,
            if each < at { index + 1 } else { index },
            fleets,
          )
        }

      runs[at].add_day(trial, day, fleets) catch _ {
        why: Text = "on {day.date}, the vehicles of {month.month} would be worth too much to count"
        fail options.refused(runs[at].option, why)
      }

      prove is_run(runs[at], tried[at], month, register, dates, index + 1, fleets)
    }
  }

  runs
}

fn Run.add_day(edit self, trial: Trial, day: Baseline, fleets: [Fleet]) {
  proved require day.is_of(trial.bom), @contents.size == fleets.size
  spec terms = terms_of(trial.option, trial.bom, trial.region, day.date, day.is_regional)
  claim if succeeds {
    has_one_more_day(self, old self, fleets, worth_on(terms, trial.bom))
  }

  worth = trial.on(day)
  for at, fleet in fleets {
    invariant every each, days in @contents {
      if each < at {
        is_extended(days, (old @contents)[each], fleets[each], worth_on(terms, trial.bom))
      } else {
        days == (old @contents)[each]
      }
    }

    @contents[at].push(content_of(fleet, worth))
  }

  for at in trial.tipped(day, worth) {
    if @changes.has(at) { continue }
    item = trial.bom.items[at]
    was_short = item.is_short(day.worth[at].foreign)
    @changes[at] = StatusChange {
      subassembly: item.name,
      from: day.date,
      is_originating: was_short,
    }
  }
}

// The changes to these items, by day and then by name.
fn Run.changes_among(self, is_wanted: [Bool]) -> List<StatusChange> {
  var found = @changes.filter_map((at, change) => if is_wanted[at] { change } else { none })
  found.sort_by(each => (each.from, each.subassembly[..]))
  found
}

// The fleet is counted as a month's vehicles are, and within the same limit.
fn content_of(fleet: Fleet, worth: [Worth?]) -> Content {
  claim if succeeds {
    every exact: [Exactly] {
      if are_worth(worth, exact) { is_content(result, fleet, exact) }
    }
  }

  var figures = Figures {}
  for vehicle, units in fleet {
    one = worth[vehicle] else fail TooLarge {}
    figures.add_vehicles(units, one.value, one.foreign)
  }

  figures.content()
}

// Refuses an option for a part that none of these models buys for its basis month's vehicles.
pub fn check_options(facts: Facts, standings: [Standing], tried: [Option]) {
  if tried.is_empty() { return }

  var models = Map<YearMonth, List<Text>>(), bought = Set<Text>()
  for each in standings {
    if each.basis() is some(basis) { models.get_or_insert(basis.month, []).push(each.model) }
  }

  for basis, its_models in models {
    month = facts.month(basis)
    is_inside = month.bom.all_parts_of(its_models.flat_map(model => month.vehicles_of(model)))
    for at, item in month.bom.items {
      if is_inside[at] and item.source is :bought(_) { bought.add(item.name) }
    }
  }

  for option in tried {
    for part, _ in option.by_part {
      if bought.has(part) { continue }
      fail options.refused(option.name, "no model buys {part} for its basis month's vehicles")
    }
  }
}
