// What could use up a model's sourcing room, going by the vehicles of its basis month.
import time { Date, YearMonth }
import ./content { Cents, Content, Share }
import ./ledger { Facts }
import ./month { Month }
import ./statements { Origin, Register }

// One of the subassembly can lose `cents` of its regional value, and still meet its threshold.
pub data Margin { subassembly: Text, share: Share, threshold: Share, cents: Cents }

// A part that stops being regional. `covered` is its value in the vehicles where it was regional.
pub data Lapse { supplier: Text, part: Text, foreign_from: Date, covered: Cents }

// The margins are those on `last_built`, the basis month's last day of building the model.
pub data Risks { basis: YearMonth, last_built: Date, margins: List<Margin>, lapses: List<Lapse> }

// `bases` gives each model's basis month. Each month is worked out once, for all of its models.
pub fn by_model(facts: Facts, bases: Map<Text, YearMonth>) -> Map<Text, Risks> {
  var found = Map<Text, Risks>()
  for basis, models in bases.keys().group_by(model => bases[model]) {
    month = facts.month(basis)
    origins = month.origins(facts.register)
    foreign_from = first_foreign_days(month, facts.register, days_to_come(facts, basis.year))
    for model in models { found[model] = risks_of(model, month, origins, foreign_from) }
  }

  found
}

fn risks_of(model: Str, month: Month, origins: [List<Origin?>], foreign_from: [Date?]) -> Risks {
  last = month.days.find_last_where(day => day.builds.any(build => build.model == model))
    else panic("a model was built in its basis month")
  Risks {
    basis: month.month,
    last_built: month.days[last].date,
    margins: margins(model, month, month.foreign_values(origins[last])),
    lapses: lapses(month, covered_values(model, month, origins), foreign_from),
  }
}

// The model's subassemblies that meet their thresholds with these foreign values, nearest first.
fn margins(model: Str, month: Month, foreign: [Cents]) -> List<Margin> {
  var found = List<Margin>()
  for at, is_used in used_by(model, month) {
    item = month.bom.items[at]
    :made(_, some(rule)) = item.source else continue
    content = Content { value: item.value, regional: item.value - foreign[at] }
    if not is_used or not content.meets(rule.threshold) { continue }
    found.push(Margin {
      subassembly: item.name,
      share: content.share() else panic("a vehicle's contents are all worth something"),
      threshold: rule.threshold,
      cents: content.room(rule.threshold),
    })
  }

  found.sort_by(each => (each.cents, each.subassembly[..]))
  found
}

// For each item, whether it's in any of the model's vehicles.
fn used_by(model: Str, month: Month) -> List<Bool> {
  var is_used = List.filled(month.bom.items.size, false)
  for day in month.days {
    for build in day.builds {
      if build.model != model { continue }
      for part in month.contents(build) { is_used[part.item] = true }
    }
  }

  is_used
}

// The days of the year after its latest loaded month.
fn days_to_come(facts: Facts, year: time.Year) -> List<Date> {
  latest = facts.months_in(year).last() else panic("a basis month is loaded")
  if latest.month == 12 { return [] }
  Date { year, month: latest.month + 1, day: 1 }.through(Date { year, month: 12, day: 31 })
}

// For each bought part, the first of these days on which it isn't regional.
fn first_foreign_days(month: Month, register: Register, days: [Date]) -> List<Date?> {
  month.bom.items.map(item => {
    :bought(supplier) = item.source else return none
    origins = register.origins(supplier, item.name, month.region, days)
    days[try origins.find_where(origin => origin != :regional)]
  })
}

// For each bought part, its value in those of the model's vehicles in which it was regional.
fn covered_values(model: Str, month: Month, origins: [List<Origin?>]) -> List<Cents> {
  var covered = List<Cents>.filled(month.bom.items.size, 0)
  for index, day in month.days {
    for build in day.builds {
      if build.model != model { continue }
      for part in month.contents(build) {
        if origins[index][part.item] != :regional { continue }
        covered[part.item] += build.units * part.quantity * month.bom.items[part.item].value
      }
    }
  }

  covered
}

// The parts that were covered and will be foreign, with the most covered first.
fn lapses(month: Month, covered: [Cents], foreign_from: [Date?]) -> List<Lapse> {
  var found = List<Lapse>()
  for at, item in month.bom.items {
    if item.source is :bought(supplier) and covered[at] > 0 and foreign_from[at] is some(date) {
      found.push(Lapse { supplier, part: item.name, foreign_from: date, covered: covered[at] })
    }
  }

  found.sort_by(each => (-each.covered, each.supplier[..], each.part[..]))
  found
}
