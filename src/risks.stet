// What could use up a model's sourcing room, going by the vehicles of its basis month.
import time { Date, YearMonth }
import ./bom { Bom, Item }
import ./content { Cents, Content, Share, reaches }
import ./ledger { Facts }
import ./month { Build, Day, Month }
import ./statements { Origin, Register, which_are_regional }

part risks_rules

// One of the subassembly can lose `cents` of its regional value, and still meet its threshold.
pub data Margin { subassembly: Text, share: Share, threshold: Share, cents: Cents }

// A part that stops being regional. `covered` is its value in the vehicles where it was regional.
pub data Lapse { supplier: Text, part: Text, foreign_from: Date, covered: Cents }

// The margins are those on `last_built`, the basis month's last day of building the model.
pub data Risks { basis: YearMonth, last_built: Date, margins: List<Margin>, lapses: List<Lapse> }

// `bases` gives each model's basis month. Each month is worked out once, for all of its models.
pub fn by_model(facts: Facts, bases: Map<Text, YearMonth>) -> Map<Text, Risks> {
  claim if succeeds {
    every model, basis in bases {
      if facts.month(basis) returns month {
        result.get(model) is some(found) and are_right(found, model, month, facts)
      }
    }
  }

  var by_name = Map<Text, Risks>()
  months = Set.of(bases.values()).keys()
  for done, basis in months {
    invariant every model, its_basis in bases {
      if months[..done].has(its_basis) and facts.month(its_basis) returns month {
        by_name.get(model) is some(found) and are_right(found, model, month, facts)
      }
    }

    models = bases.keys().filter(model => bases[model] == basis)
    add_risks(edit by_name, models, facts.month(basis), facts)
  }

  by_name
}

// Adds the risks of each of these models, which all have this month as their basis.
fn add_risks(edit by_name: Map<Text, Risks>, models: [Text], month: Month, facts: Facts) {
  claim every model: Text {
    if models.has(model) {
      by_name.get(model) is some(found) and are_right(found, model, month, facts)
    } else {
      identical(by_name.get(model), (old by_name).get(model))
    }
  }

  origins = month.origins(facts.register)
  foreign_from = first_foreign_days(month, facts)
  for model in models {
    last = month.days.find_last_where(day => day.builds.any(build => build.model == model))
      else panic("a model was built in its basis month")
    covered = covered_values(model, month, origins)
    prove every at, cents in covered {
      (cents > 0) == was_covered(month, facts.register, model, at)
    }

    found = Risks {
      basis: month.month,
      last_built: month.days[last].date,
      margins: margins(model, month, which_are_regional(origins[last])),
      lapses: lapses(month, covered, foreign_from),
    }

    prove are_right(found, model, month, facts)
    by_name[model] = found
  }
}

// The model's subassemblies that meet their thresholds when these parts are regional, nearest
// first. One that's worth nothing has nothing to lose, so it's left out.
fn margins(model: Str, month: Month, is_regional: [Bool]) -> List<Margin> {
  claim every margin in result {
    any at in 0..month.bom.items.size { is_margin_of(margin, month.bom, at, is_regional) }
  }

  foreign = month.bom.foreign_values(is_regional)
  var found = List<Margin>()
  for at, is_inside in month.bom.all_parts_of(month.vehicles_of(model)) {
    item = month.bom.items[at]
    :made(_, some(rule)) = item.source else continue
    content = Content { value: item.value, regional: item.value - foreign[at] }
    if not is_inside or item.value == 0 or not content.meets(rule.threshold) { continue }
    found.push(Margin {
      subassembly: item.name,
      share: content.share() else panic("what's worth something has a share"),
      threshold: rule.threshold,
      cents: content.room(rule.threshold),
    })
  }

  found.sort_by(each => (each.cents, each.subassembly[..]))
  found
}

// For each bought part, the first day to come on which it isn't regional.
fn first_foreign_days(month: Month, facts: Facts) -> List<Date?> {
  claim result.size == month.bom.items.size
  claim every at, first in result {
    if first is some(date) { will_be_foreign(month, facts, at, date) }
  }

  claim every at, first in result {
    every date: Date {
      if will_be_foreign(month, facts, at, date) { first is some(from) and from <= date }
    }
  }

  days = facts.days_to_come(month.month.year)
  month.bom.items.map(item => {
    :bought(supplier) = item.source else return none
    origins = facts.register.origins(supplier, item.name, month.region, days)
    days[try origins.find_where(origin => origin != :regional)]
  })
}

// For each bought part, its value in those of the model's vehicles in which it was regional.
fn covered_values(model: Str, month: Month, origins: [List<Origin?>]) -> List<Cents> {
  require origins.size == month.days.size
  claim result.size == month.bom.items.size
  claim every at, cents in result {
    (cents > 0) == is_covered_on(month.days, origins, model, month.bom, at)
  }

  var covered = List<Cents>.filled(month.bom.items.size, 0)
  for index, day in month.days {
    add_covered(edit covered, model, month, day.builds, origins[index])
  }

  covered
}

fn add_covered(
  edit covered: [Cents],
  model: Str,
  month: Month,
  builds: [Build],
  origins: [Origin?],
) {
  require covered.size == origins.size == month.bom.items.size
  claim every at, cents in covered {
    (cents > 0)
      == ((old covered)[at] > 0
        or origins[at] == :regional and is_built_in(builds, model, month.bom, at))
  }

  for build in builds {
    if build.model != model { continue }
    spec before = covered
    contents = month.contents(build)
    for counted, part in contents {
      invariant every at, cents in covered {
        (cents > 0)
          == (before[at] > 0
            or origins[at] == :regional
              and build.units > 0
              and contents[..counted].any(each => each.item == at))
      }

      if origins[part.item] != :regional { continue }
      covered[part.item] += build.units * part.quantity * month.bom.items[part.item].value
    }
  }
}

// The parts that were covered and will be foreign, with the most covered first.
fn lapses(month: Month, covered: [Cents], foreign_from: [Date?]) -> List<Lapse> {
  require covered.size == foreign_from.size == month.bom.items.size
  claim every at, item in month.bom.items {
    if item.source is :bought(_) and covered[at] > 0 and foreign_from[at] is some(date) {
      any lapse in result { names(lapse, item) and lapse.foreign_from == date }
    }
  }

  claim every lapse in result {
    any at, item in month.bom.items {
      names(lapse, item) and covered[at] > 0 and foreign_from[at] == lapse.foreign_from
    }
  }

  var found = List<Lapse>()
  for at, item in month.bom.items {
    if item.source is :bought(supplier) and covered[at] > 0 and foreign_from[at] is some(date) {
      found.push(Lapse { supplier, part: item.name, foreign_from: date, covered: covered[at] })
    }
  }

  found.sort_by(each => (-each.covered, each.supplier[..], each.part[..]))
  found
}
