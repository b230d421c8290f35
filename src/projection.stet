// Projects each model's year to its end, by building its basis month again on each day to come.
import time { Date, YearMonth }
import ./content { Cents, Content, Units }
import ./figures { Figures }
import ./ledger { Facts }
import ./month { Month }
import ./standing { Standing, total }
import ./year_end { Plan, YearEnd }

pub data Projection { days: Size, as_things_stand: YearEnd }

// The projection of each of these models that has vehicles still to build. Each basis month is
// worked out once, for all of its models.
pub fn by_model(facts: Facts, standings: [Standing]) -> Map<Text, Projection> {
  var plans = Map<YearMonth, List<(Text, Plan)>>()
  for each in standings {
    :remaining(rest, _) = each.future() else continue
    plan = Plan {
      so_far: total(each.months),
      threshold: each.threshold,
      to_build: rest.units,
      basis_units: rest.basis.figures.units,
    }

    plans.get_or_insert(rest.basis.month, []).push((each.model, plan))
  }

  var by_name = Map<Text, Projection>()
  for basis, its_plans in plans {
    month = facts.month(basis)
    dates = facts.days_to_come(basis.year)
    fleets = its_plans.map(((model, _)) => fleet_of(model, month))
    contents = work_out(month, facts, dates, fleets)
    for at, (model, plan) in its_plans {
      by_name[model] = Projection { days: dates.size, as_things_stand: plan.year_end(contents[at]) }
    }
  }

  by_name
}

// A model's vehicles of one month: how many were built, by position in the bill.
type Fleet = Map<Size, Units>

fn fleet_of(model: Str, month: Month) -> Fleet {
  var fleet = Fleet()
  for day in month.days {
    for build in day.builds {
      if build.model == model { fleet.get_or_insert(build.vehicle, 0) += build.units }
    }
  }

  fleet
}

// For each fleet, its content on each of these dates.
fn work_out(month: Month, facts: Facts, dates: [Date], fleets: [Fleet]) -> List<List<Content>> {
  var contents = List.filled(fleets.size, List<Content>())
  for origins in month.origins_on(facts.register, dates) {
    foreign = month.foreign_values(origins)
    for at, fleet in fleets { contents[at].push(content_of(fleet, month, foreign)) }
  }

  contents
}

fn content_of(fleet: Fleet, month: Month, foreign: [Cents]) -> Content {
  var figures = Figures {}
  for vehicle, units in fleet {
    figures.add_vehicles(units, month.bom.items[vehicle].value, foreign[vehicle]) catch _ {
      panic("these vehicles were counted when their month was loaded")
    }
  }

  figures.content()
}
