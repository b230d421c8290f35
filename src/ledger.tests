// Compares the ledger with a slow model, over random years. The model keeps no figures: it takes
// every vehicle apart, a piece at a time, whenever it's asked.
import json
import random { Rng }
import time { Date }
import ./evidence { PartUse, Price, Production }
import ./gaps { Gap }
import ./rules { ModelRule, SubassemblyRule }

// A made item uses only those listed before it.
const bought: List<Text> = ["a", "b", "c", "d"]
const made: List<Text> = ["x", "y", "z", "Car", "Van"]
const models: List<Text> = ["Car", "Van"]

type World {
  rules: Rules,
  months: Map<YearMonth, Evidence> = Map(),
  statements: List<Statement> = [],
  withdrawn: Set<Text> = Set(),
}

fn price_of(month: Evidence, name: Str) -> Price? {
  month.prices.first_where(row => row.part == name)
}

fn World.covering(self, month: Evidence, part: Str, date: Date) -> List<Statement> {
  @statements.filter(each => {
    each.part == part
      and each.supplier == price_of(month, part)?.supplier
      and each.from <= date
      and date <= each.to
      and not @withdrawn.has(each.id)
  })
}

// The value of one item, and the regional part of it, before its own threshold is applied.
fn World.take_apart(self, month: Evidence, name: Str, date: Date) -> (Int, Int) {
  price = price_of(month, name).map(row => row.price.units)
  if bought.has(name) {
    covering = @covering(month, name, date)
    is_regional = covering.size > 0 and covering.all(each => @rules.region.has(each.country))
    value = price else panic("bought parts have prices")
    return (value, if is_regional { value } else { 0 })
  }

  var value = 0, regional = 0
  for row in month.parts.filter(each => each.parent == name) {
    for _ in 0..row.quantity {
      (part_value, part_regional) = @take_apart(month, row.part, date)
      value += part_value
      regional += match @rules.subassemblies.get(row.part) {
        some(rule) if part_regional * 10_000 >= part_value * rule.threshold.units => part_value
        some(rule) if rule.roll_down => 0
        else => part_regional
      }
    }
  }

  own_work = (price else value) - value
  (value + own_work, regional + own_work)
}

// Every single piece in one of the item, at any depth.
fn pieces(month: Evidence, name: Str) -> List<Text> {
  var found = List<Text>()
  for row in month.parts.filter(each => each.parent == name) {
    for _ in 0..row.quantity { found.append([Text(row.part)] + pieces(month, row.part)) }
  }

  found
}

fn World.figures(self, month: Evidence, model: Str) -> Figures {
  var units = 0, value = 0, regional = 0, statuses = Map<Text, figures.Status>()
  for row in month.production.filter(each => each.model == model and each.units > 0) {
    vehicle = row.variant else row.model
    one = @take_apart(month, vehicle, row.date)
    units += row.units
    value += one.0 * row.units
    regional += one.1 * row.units
    for name, rule in @rules.subassemblies {
      (part_value, part_regional) = @take_apart(month, name, row.date)
      if part_value == 0 or not pieces(month, vehicle).has(name) { continue }
      edit status = statuses.get_or_insert(name, figures.Status {})
      if part_regional * 10_000 >= part_value * rule.threshold.units {
        status.originating += row.units
      } else {
        status.short += row.units
      }
    }
  }

  Figures { units, value, regional, subassemblies: statuses }
}

// Tries a regional statement for the whole year, and sees what the model gains.
fn World.gap(self, model: Str, supplier: Label, part: Label) -> Gap? {
  var hoped = copy self
  hoped.statements.push(Statement {
    id: "hoped",
    supplier,
    part,
    country: "US",
    from: day(1, 1),
    to: day(12, 31),
  })

  var dates = List<Date>(), uncovered = 0, gain = 0
  for _, month in @months {
    gain += hoped.figures(month, model).regional - @figures(month, model).regional
    price = price_of(month, part) else panic("bought parts have prices")
    for row in month.production.filter(each => each.model == model) {
      if price.supplier != supplier or @covering(month, part, row.date).size > 0 { continue }
      value = pieces(month, row.variant else row.model).count(name => name == part)
        * price.price.units * row.units
      uncovered += value
      if value > 0 { dates.push(row.date) }
    }
  }

  Gap { first: try dates.min(), last: try dates.max(), uncovered, gain }
}

fn day(month: Int, number: Int) -> Date { Date.of(2026, month, number) else panic("that's a date") }

fn pick(edit rng: Rng, names: [Text]) -> Text { names[rng.below(names.size)] }

fn random_rules(edit rng: Rng) -> Rules {
  var subassemblies = Map<Label, SubassemblyRule>(), model_rules = Map<Label, ModelRule>()
  for name in made {
    threshold = rules.Hundredths(25 * rng.below(5))
    if rng.below(3) > 0 {
      subassemblies[name] = SubassemblyRule { threshold, roll_down: rng.below(2) == 0 }
    }
  }

  for name in models {
    model_rules[name] = ModelRule { threshold: 50, planned_units: 100 }
  }

  region: List<input.Country> = if rng.below(4) == 0 { ["US"] } else { ["US", "MX"] }
  Rules { year: 2026, region, models: model_rules, subassemblies }
}

fn random_month(edit rng: Rng) -> Evidence {
  var month = Evidence {
    month: YearMonth { year: 2026, month: 1 + rng.below(2) },
    production: [],
    parts: [],
    prices: [],
  }

  var values = Map<Text, Int>()
  for part in bought {
    cents = if part == "a" { 1 + rng.below(4) } else { rng.below(5) }
    values[part] = cents
    month.prices.push(Price {
      part,
      supplier: pick(edit rng, ["P", "P", "P", "Q"]),
      price: evidence.Hundredths.units(cents),
    })
  }

  for parent in made {
    var cents = 0
    for part, value in values {
      is_needed =
        part == "a" and (models.has(parent) or parent == "z") or part == "b" and cents == 0
      if not is_needed and rng.below(2) == 0 { continue }
      quantity = 1 + rng.below(2)
      month.parts.push(PartUse { parent, part, quantity })
      cents += value * quantity
    }

    if rng.below(2) == 0 {
      cents += rng.below(4)
      month.prices.push(Price {
        part: parent,
        supplier: none,
        price: evidence.Hundredths.units(cents),
      })
    }

    values[parent] = cents
  }

  for number in 1..=3 {
    date = day(month.month.month, number)
    for model in models {
      month.production.push(Production { date, model, variant: none, units: rng.below(3) })
    }

    month.production.push(Production { date, model: "Car", variant: "z", units: rng.below(2) })
  }

  month
}

fn random_statement(edit rng: Rng, id: Label) -> Statement {
  one = day(1 + rng.below(2), 1 + rng.below(4))
  other = day(1 + rng.below(2), 1 + rng.below(4))
  Statement {
    id,
    supplier: pick(edit rng, ["P", "P", "P", "Q"]),
    part: pick(edit rng, bought),
    country: pick(edit rng, ["US", "US", "MX", "CN"]),
    from: min(one, other),
    to: max(one, other),
  }
}

// The statements that a revision names have to account for all of it.
fn expect_causes(before: World, added: [Statement], entry: Entry) {
  for posting in entry.postings {
    var with_causes = copy before
    with_causes.statements.append(added.filter(each => posting.statements.has(each.id)))
    month = before.months.get(posting.month) else panic("only a loaded month is revised")
    expect with_causes.figures(month, posting.model) == posting.figures
    expect before.figures(month, posting.model) != posting.figures
  }
}

fn take_step(edit rng: Rng, edit world: World, edit ledger: Ledger) {
  now = Moment.epoch()
  match rng.below(8) {
    0 => {
      world.rules = random_rules(edit rng)
      ledger.set_rules(world.rules, "a ruling", now)
    }
    1 | 2 => {
      month = random_month(edit rng)
      world.months[month.month] = month
      ledger.load_month(Frozen.of(month), "a correction", now)
    }
    3 | 4 => if not world.statements.is_empty() {
      id = world.statements[rng.below(world.statements.size)].id
      world.withdrawn.add(id)
      ledger.withdraw(id, "an audit", now)
    }
    else => {
      var added = List<Statement>()
      for at in 0..3 {
        added.push(random_statement(edit rng, "S{world.statements.size + at}"))
      }

      ledger.add_statements(world.statements + added, now)
      expect_causes(world, added, ledger.journal.entries[ledger.journal.entries.size - 1])
      world.statements.append(added)
    }
  }
}

fn expect_same_gaps(world: World, ledger: Ledger) {
  found = gaps.missing_statements(ledger.facts, 2026)
  for model in models {
    missing = found.get(model) else []
    expect missing.map(each => -each.gap.gain).is_sorted()
    for supplier in ["P", "Q"] {
      for part in bought {
        expect missing.first_where(each => each.supplier == supplier and each.part == part)?.gap
          == world.gap(model, supplier, part)
      }
    }
  }
}

test "reported figures, causes and missing statements agree with the model" (seed: u32) {
  var rng = random.new(seed)
  var world = World { rules: random_rules(edit rng) }, ledger = Ledger.new(Journal.new())
  ledger.set_rules(world.rules, none, Moment.epoch())
  for _ in 0..12 {
    take_step(edit rng, edit world, edit ledger)
    for month, loaded in world.months {
      for model in models {
        expect journal.reported(ledger.journal.entries, month, model)
          == world.figures(loaded, model)
      }
    }
  }

  reopened = Ledger.new(json.decode_saved<Journal>(json.encode(ledger.journal)))
  expect reopened == ledger
  expect_same_gaps(world, reopened)
}
