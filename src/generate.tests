// Random evidence for the model's small carmaker, over two years.
import random { Rng }
import time { Date, YearMonth }
import ./evidence { Evidence, PartUse, Price, Production }
import ./input { Hundredths, Label }
import ./intake
import ./journal { Journal }
import ./ledger { Ledger }
import ./model { World, bought, made, models }
import ./options { Option, Row }
import ./rules { ModelRule, Rules, SubassemblyRule }
import ./statements { Statement }

pub const years = [2027, 2028]

// These have a year's end, a leap day, and the same month in both years.
const likely_months = [
  YearMonth { year: 2027, month: 1 },
  YearMonth { year: 2027, month: 11 },
  YearMonth { year: 2027, month: 12 },
  YearMonth { year: 2028, month: 1 },
  YearMonth { year: 2028, month: 2 },
]

// A run keeps to three months, so that its steps often meet.
pub fn random_calendar(edit rng: Rng) -> List<YearMonth> { rng.sample(likely_months, 3) }

fn build_days(month: YearMonth) -> List<Date> {
  [month.first_day(), month.first_day().with_day(15), month.last_day()]
}

fn pick(edit rng: Rng, names: [Text]) -> Text { names[rng.below(names.size)] }

pub fn random_rules(edit rng: Rng, year: Int) -> Rules {
  var subassemblies = Map<Label, SubassemblyRule>(), model_rules = Map<Label, ModelRule>()
  for name in made {
    threshold = Hundredths(25 * rng.below(5))
    if rng.below(3) > 0 {
      subassemblies[name] = SubassemblyRule { threshold, roll_down: rng.below(2) == 0 }
    }
  }

  for name in models {
    threshold = Hundredths.units(rng.below(10_001))
    model_rules[name] = ModelRule { threshold, planned_units: rng.below([30, 500][rng.below(2)]) }
  }

  region: List<input.Country> = if rng.below(4) == 0 { ["US"] } else { ["US", "MX"] }
  Rules { year, region, models: model_rules, subassemblies }
}

pub fn random_month(edit rng: Rng, when: YearMonth) -> Evidence {
  var month = Evidence { month: when, production: [], parts: [], prices: [] }

  var values = Map<Text, Int>()
  for part in bought {
    cents = if part == "a" { 1 + rng.below(4) } else { rng.below(5) }
    values[part] = cents
    month.prices.push(Price {
      part,
      supplier: pick(edit rng, ["P", "P", "P", "Q"]),
      price: Hundredths.units(cents),
    })
  }

  for parent in made {
    var cents = 0
    for part, value in values {
      is_needed =
        part == "a" and (models.has(parent) or parent == "z") or part == "b" and cents == 0
      if not is_needed and rng.below(2) == 0 { continue }
      quantity = 1 + rng.below(2)
      month.parts.push(PartUse { parent, part, quantity })
      cents += value * quantity
    }

    if rng.below(2) == 0 {
      cents += rng.below(4)
      month.prices.push(Price { part: parent, supplier: none, price: Hundredths.units(cents) })
    }

    values[parent] = cents
  }

  // Beside a busy month, the others are near a tenth of it, on either side.
  pace = if rng.below(3) == 0 { 10 } else { 1 }
  for date in build_days(when) {
    for model in models {
      month.production.push(Production { date, model, variant: none, units: pace * rng.below(3) })
    }

    units = pace * rng.below(2)
    month.production.push(Production { date, model: "Car", variant: "z", units })
  }

  month
}

// The month as the program gets it: from CSV files, with their rows in any order.
pub fn month_via_csv(edit rng: Rng, month: Evidence) -> Frozen<Evidence> {
  production =
    month.production.map(row => "{row.date},{row.model},{row.variant else ""},{row.units}")
  parts = month.parts.map(row => "{row.parent},{row.part},{row.quantity}")
  prices = month.prices.map(row => "{row.part},{row.supplier else ""},{row.price}")
  Frozen.of(
    intake.parse(
      month.month,
      shuffled(edit rng, "date,model,variant,units", production),
      shuffled(edit rng, "parent,part,quantity", parts),
      shuffled(edit rng, "part,supplier,price", prices),
    )
  )
}

fn shuffled(edit rng: Rng, header: Str, take rows: List<Text>) -> Text {
  rng.shuffle(edit rows)
  "{header}\n{rows.join("\n")}"
}

// A day on which vehicles are built, or one beside it, which may be in another month or year.
pub fn random_date(edit rng: Rng, calendar: [YearMonth]) -> Date {
  days = calendar.flat_map(build_days)
  days[rng.below(days.size)].plus_days([-1, 0, 0, 1][rng.below(4)]) else panic("that's a date")
}

// Rows that aren't on file. A statement may be for several parts, and may be one that's on file for
// others.
pub fn random_statements(
  edit rng: Rng,
  calendar: [YearMonth],
  on_file: [Statement],
) -> List<Statement> {
  var added = List<Statement>()
  for _ in 0..rng.between(1, 5) {
    var id: Label = "S{on_file.size + added.size}"
    var supplier: Label = pick(edit rng, ["P", "P", "P", "Q"])
    if rng.below(5) == 0 and rng.choice(on_file) is some(earlier) {
      id = earlier.id
      supplier = earlier.supplier
    }

    for part in rng.sample(bought, rng.between(1, 3)) {
      if (on_file + added).any(each => each.id == id and each.part == part) { continue }
      one = random_date(edit rng, calendar)
      other = random_date(edit rng, calendar)
      country = pick(edit rng, ["US", "US", "US", "MX", "CN"])
      added.push(Statement {
        id,
        supplier,
        part,
        country,
        from: min(one, other),
        to: max(one, other),
      })
    }
  }

  added
}

// Enough statements that most parts are regional for a while. Some are ended, and one is withdrawn.
pub fn add_random_statements(edit rng: Rng, edit world: World, calendar: [YearMonth]) {
  for _ in 0..4 {
    world.statements.append(random_statements(edit rng, calendar, world.statements))
  }

  for statement in rng.sample(world.statements, 2) {
    last_day = random_date(edit rng, calendar)
    if world.can_end(statement.id, last_day) { world.last_days[statement.id] = last_day }
  }

  if rng.choice(world.statements) is some(statement) { world.withdrawn.add(statement.id) }
}

// If the months are loaded first, the statements then revise them.
pub type Order = months_first | statements_first

// A ledger that's been given all of the world's evidence.
pub fn ledger_of(edit rng: Rng, world: World, order: Order) -> Ledger {
  now = Moment.epoch()
  var ledger = Ledger.new(Journal.new())
  for _, year_rules in world.rules { ledger.set_rules(year_rules, none, now) }
  if order is :statements_first { file_statements(edit ledger, world, now) }
  for _, month in world.months { ledger.load_month(month_via_csv(edit rng, month), none, now) }
  if order is :months_first { file_statements(edit ledger, world, now) }
  ledger
}

fn file_statements(edit ledger: Ledger, world: World, now: Moment) {
  ledger.add_statements(world.statements, now)
  for id, last_day in world.last_days { ledger.end(id, last_day, "a move", now) }
  for id in world.withdrawn { ledger.withdraw(id, "an audit", now) }
}

// The rows of two options, mixed together, for some of these parts and dates.
pub fn random_option_rows(edit rng: Rng, parts: [Text], dates: [Date]) -> List<Row> {
  var rows = List<Row>()
  for _ in 0..rng.between(2, 8) {
    option = pick(edit rng, ["one", "another"])
    part = rng.choice(parts) else return []
    from = dates[rng.below(dates.size)]
    if rows.any(row => row.option == option and row.part == part and row.from == from) { continue }

    var row = Row { option, part, from, country: none, price: none }
    if rng.below(3) > 0 { row.country = pick(edit rng, ["US", "MX", "CN", "CN"]) }
    if row.country is none or rng.below(2) == 0 { row.price = Hundredths.units(rng.between(1, 9)) }

    rows.push(row)
  }

  rows
}

// The same, with both cells filled in any row that would be refused for an empty one.
pub fn random_accepted_option_rows(edit rng: Rng, parts: [Text], dates: [Date]) -> List<Row> {
  var rows = random_option_rows(edit rng, parts, dates)
  while model.unclear_rows(rows) is [unclear, ..] {
    edit row = rows.first_where(each => each == unclear) else panic("it's one of the rows")
    row.country = row.country else "CN"
    row.price = row.price else Hundredths.units(rng.between(1, 9))
  }

  rows
}

// The options as the program gets them: from a CSV file.
pub fn options_via_csv(rows: [Row]) -> List<Option> {
  lines = rows.map(row => {
    price = row.price.map(amount => "{amount}") else ""
    "{row.option},{row.part},{row.from},{row.country else ""},{price}\n"
  })

  options.parse("options.csv", "option,part,from,country,price\n{lines.join("")}")
}
