// Compares projections with the slow model, and with years that are then built and loaded.
import random { Rng }
import ./content { WideContent }
import ./evidence { Evidence, Production }
import ./generate {
  add_random_statements, ledger_of, options_via_csv, random_accepted_option_rows, random_month,
  random_rules,
}
import ./input { Hundredths, Refusal }
import ./ledger { Ledger }
import ./model { World, bought, models }
import ./options { Row }
import ./projection_report
import ./statements { Statement }

const now = Moment.epoch()
const year = 2028

// Two months build something, two are still to come, and the rest are loaded with nothing built.
fn random_year_to_project(edit rng: Rng) -> World {
  var world = World {}
  world.rules[year] = random_rules(edit rng, year)
  all_months = YearMonth { year, month: 1 }.through(YearMonth { year, month: 12 })
  calendar = rng.sample(all_months, 4)
  for when in calendar[..2] { world.months[when] = random_month(edit rng, when) }
  for month in all_months.filter(each => not calendar.has(each)) {
    world.months[month] = Evidence { month, production: [], parts: [], prices: [] }
  }

  add_random_statements(edit rng, edit world, calendar)

  // A model that's near its threshold is likelier to have a day until which an option is held.
  for model in models {
    built = calendar[..2].map(when => world.figures(world.months[when], model))
    value = built.sum(each => each.value)
    if value == 0 or rng.below(4) == 0 { continue }
    share = built.sum(each => each.regional) * 10_000 / value
    world.rules[year].models[model].threshold = Hundredths.units(share * 9 / 10)
  }

  world
}

// A row may also begin in another year, or in a month that's loaded.
const far_dates = [
  Date { year: 1999, month: 12, day: 31 },
  Date { year, month: 7, day: 1 },
  Date { year: 9999, month: 1, day: 1 },
]

test "a projection agrees with the model" (seed: u32) {
  set_time_limit(120s)
  var rng = random.new(seed)
  world = random_year_to_project(edit rng)
  ledger = ledger_of(edit rng, world, :statements_first)
  dates = rng.sample(world.days_to_come(year), 6) + far_dates
  rows = random_accepted_option_rows(edit rng, world.parts_in_bases(year), dates)

  page = projection_report.describe(ledger, year, none, options_via_csv(rows))
  lines =
    page.lines().filter(line => line.starts_with(" ")).map(line => line.words().list().join(" "))
  expect lines == models.flat_map(model => world.projection(year, model, rows))
}

test "an option is refused just for the parts that no basis month's vehicles have" (seed: u32) {
  var rng = random.new(seed)
  world = random_year_to_project(edit rng)
  ledger = ledger_of(edit rng, world, :statements_first)
  for part in bought {
    tried =
      options_via_csv([Row { option: "bid", part, from: far_dates[0], country: "US", price: none }])
    if world.parts_in_bases(year).has(part) {
      _ = projection_report.describe(ledger, year, "Van", tried)
    } else {
      expect projection_report.describe(ledger, year, "Van", tried) fails Refusal { .. }
    }
  }
}

// Loads a month in which all of the basis month's Cars are built on every day, with the option's
// prices. A new supplier has a statement for each day on which the option leaves a part regional.
fn build_as_projected(
  edit ledger: Ledger,
  world: World,
  basis: Evidence,
  rows: [Row],
  when: YearMonth,
) {
  var month = world.with_option(basis, rows, when.first_day()).1, stated = List<Statement>()
  month.month = when
  month.production = []
  for edit price in month.prices {
    if price.supplier is not none { price.supplier = "New" }
  }

  for date in when.first_day().through(when.last_day()) {
    for row in basis.production.filter(each => each.model == "Car") {
      month.production.push(Production { ..row, date })
    }

    sourced = world.with_option(basis, rows, date).0
    for part in bought.filter(each => sourced.is_regional(basis, each, date)) {
      stated.push(Statement {
        id: "{date}",
        supplier: "New",
        part,
        country: "US",
        from: date,
        to: date,
      })
    }
  }

  ledger.add_statements(stated, now)
  ledger.load_month(Frozen.of(month), none, now)
}

test "a year that's built just as projected ends with the option's figures" (seed: u32) {
  var rng = random.new(seed), world = random_year_to_project(edit rng)
  basis = world.months[world.basis(year, "Car") else return]
  dates = world.days_to_come(year)
  world.rules[year].models["Car"].planned_units = world.figures(basis, "Car").units * dates.size
    + world.months.values().sum(month => world.figures(month, "Car").units)
  var ledger = ledger_of(edit rng, world, :statements_first)

  // A loaded month has one price for each part, so here a part's price only changes with the month.
  firsts = dates.filter(date => date.day == 1)
  parts = world.parts_in_bases(year)
  rows = random_accepted_option_rows(edit rng, parts.first_items(2), firsts + far_dates)
    + random_accepted_option_rows(edit rng, parts[min(2, parts.size)..], dates)
      .map(row => Row { ..row, country: row.country else "CN", price: none })
  tried = options_via_csv(rows)
  found = by_model(ledger.facts, [Standing.new(ledger, year, "Car")], tried)["Car"].outcomes[0]

  for first in firsts {
    its_rows = rows.filter(row => row.option == found.option)
    build_as_projected(edit ledger, world, basis, its_rows, first.year_month())
  }

  end = total(Standing.new(ledger, year, "Car").months)
  expect found.end == WideContent { value: end.value, regional: end.regional }
}
