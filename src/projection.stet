// Projects each model's year to its end, by building its basis month again on each day to come.
import time { Date, YearMonth }
import ./bom { Bom }
import ./content { Content, Units }
import ./figures { Figures, TooLarge }
import ./ledger { Facts }
import ./month { Month }
import ./options { Option }
import ./standing { Standing, total }
import ./trial { Baseline, Trial, Worth }
import ./year_end { Plan, YearEnd }

part projection_rules

// The first day on which a subassembly's status isn't as things stand, and what it is instead.
pub data StatusChange { subassembly: Text, from: Date, is_originating: Bool }

// Only an option that's short has `held_until`, and only if there's a day that would do.
pub data Outcome { option: Text, end: YearEnd, held_until: Date?, changes: List<StatusChange> }

// There's an outcome for each option, in order.
pub data Projection { days: Size, as_things_stand: YearEnd, outcomes: List<Outcome> }

// The projection of each of these models that has vehicles still to build. Each basis month is
// worked out once, for all of its models.
pub fn by_model(facts: Facts, standings: [Standing], tried: [Option]) -> Map<Text, Projection> {
  var plans = Map<YearMonth, List<(Text, Plan)>>()
  for each in standings {
    :remaining(rest, _) = each.future() else continue
    plan = Plan {
      so_far: total(each.months),
      threshold: each.threshold,
      to_build: rest.units,
      basis_units: rest.basis.figures.units,
    }

    plans.get_or_insert(rest.basis.month, []).push((each.model, plan))
  }

  var by_name = Map<Text, Projection>()
  for basis, its_plans in plans {
    month = facts.month(basis)
    dates = facts.days_to_come(basis.year)
    fleets = its_plans.map(((model, _)) => fleet_of(model, month))
    runs = work_out(month, facts, dates, fleets, [Option.unchanged()] + tried)
    for at, (model, plan) in its_plans {
      usual = runs[0].contents[at]
      is_inside = month.bom.inside(fleets[at].keys())
      by_name[model] = Projection {
        days: dates.size,
        as_things_stand: plan.year_end(usual),
        outcomes: runs[1..].map(run => Outcome {
          option: run.option,
          end: plan.year_end(run.contents[at]),
          held_until: held_until(plan, dates, usual, run.contents[at]),
          changes: run.changes_among(is_inside),
        }),
      }
    }
  }

  by_name
}

fn held_until(plan: Plan, dates: [Date], usual: [Content], with_option: [Content]) -> Date? {
  require dates.size == usual.size == with_option.size
  proved require every later in 0..dates.size, earlier in 0..later { dates[earlier] < dates[later] }
  claim is_held_until(result, plan, dates, usual, with_option)

  if plan.year_end(with_option).meets(plan.threshold) { return none }
  dates[try plan.earliest_start(usual, with_option)]
}

// A model's vehicles of one month: how many were built, by position in the bill.
type Fleet = Map<Size, Units>

fn fleet_of(model: Str, month: Month) -> Fleet {
  var fleet = Fleet()
  for day in month.days {
    for build in day.builds {
      if build.model == model { fleet.get_or_insert(build.vehicle, 0) += build.units }
    }
  }

  fleet
}

// What an option gives: each fleet's content on each day, and the changes by position in the bill.
data Run { option: Text, contents: List<List<Content>>, changes: Map<Size, StatusChange> = Map() }

// A day as things stand is worked out once, for all of the options.
fn work_out(
  month: Month,
  facts: Facts,
  dates: [Date],
  fleets: [Fleet],
  tried: [Option],
) -> List<Run> {
  trials = tried.map(option => Trial.new(month.bom, month.region, option))
  var runs = tried.map(option => Run { option: option.name, contents: fleets.map(_ => []) })
  for index, origins in month.origins_on(facts.register, dates) {
    day = Baseline.new(month.bom, dates[index], origins.map(origin => origin == :regional))
    for at, trial in trials {
      runs[at].add_day(trial, month.bom, day, fleets) catch _ {
        why: Text = "on {day.date}, the vehicles of {month.month} would be worth too much to count"
        fail options.refused(runs[at].option, why)
      }
    }
  }

  runs
}

fn Run.add_day(edit self, trial: Trial, bom: Bom, day: Baseline, fleets: [Fleet]) {
  proved require day.is_of(trial.bom)

  worth = trial.on(day)
  for at, fleet in fleets { @contents[at].push(content_of(fleet, worth)) }
  for at in trial.tipped(day, worth) {
    if @changes.has(at) { continue }
    item = bom.items[at]
    was_short = item.is_short(day.worth[at].foreign)
    @changes[at] = StatusChange {
      subassembly: item.name,
      from: day.date,
      is_originating: was_short,
    }
  }
}

// The changes to these items, by day and then by name.
fn Run.changes_among(self, is_wanted: [Bool]) -> List<StatusChange> {
  var found = @changes.filter_map((at, change) => if is_wanted[at] { change } else { none })
  found.sort_by(each => (each.from, each.subassembly[..]))
  found
}

// The fleet is counted as a month's vehicles are, and within the same limit.
fn content_of(fleet: Fleet, worth: [Worth?]) -> Content {
  var figures = Figures {}
  for vehicle, units in fleet {
    one = worth[vehicle] else fail TooLarge {}
    figures.add_vehicles(units, one.value, one.foreign)
  }

  figures.content()
}

// Refuses an option for a part that none of these models buys for its basis month's vehicles.
pub fn check_parts(facts: Facts, standings: [Standing], tried: [Option]) {
  if tried.is_empty() { return }

  var models = Map<YearMonth, List<Text>>(), bought = Set<Text>()
  for each in standings {
    if each.basis() is some(basis) { models.get_or_insert(basis.month, []).push(each.model) }
  }

  for basis, its_models in models {
    month = facts.month(basis)
    is_inside = month.bom.inside(its_models.flat_map(model => fleet_of(model, month).keys()))
    for at, item in month.bom.items {
      if is_inside[at] and item.source is :bought(_) { bought.add(item.name) }
    }
  }

  for option in tried {
    for part, _ in option.by_part {
      if bought.has(part) { continue }
      fail options.refused(option.name, "no model buys {part} for its basis month's vehicles")
    }
  }
}
