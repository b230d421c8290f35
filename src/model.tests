// A slow model of the ledger. It keeps no figures: it takes every vehicle apart, a piece at a time,
// whenever it's asked.
import time { Date, YearMonth }
import ./evidence { Evidence, Price }
import ./figures { Figures }
import ./gaps { Gap }
import ./input { Hundredths, Label }
import ./options { Row }
import ./rules { ModelRule, Rules }
import ./statements { Statement }
import ./text { money, percent }

// A made item uses only those listed before it.
pub const bought: List<Text> = ["a", "b", "c", "d"]
pub const made: List<Text> = ["x", "y", "z", "Car", "Van"]
pub const models: List<Text> = ["Car", "Van"]

pub data World {
  rules: Map<Int, Rules> = Map(),
  months: Map<YearMonth, Evidence> = Map(),
  statements: List<Statement> = [],
  withdrawn: Set<Text> = Set(),
  last_days: Map<Text, Date> = Map(),
}

fn World.rules_of(self, month: Evidence) -> read Rules {
  @rules.get(month.month.year) else panic("a month is loaded after its rules")
}

fn price_of(month: Evidence, name: Str) -> Price? {
  month.prices.first_where(row => row.part == name)
}

fn World.covering(self, month: Evidence, part: Str, date: Date) -> List<Statement> {
  @statements.filter(each => {
    each.part == part
      and each.supplier == price_of(month, part)?.supplier
      and each.from <= date
      and date <= each.to
      and date <= (@last_days.get(each.id) else date)
      and not @withdrawn.has(each.id)
  })
}

pub fn World.can_end(self, id: Str, last_day: Date) -> Bool {
  not @withdrawn.has(id) and not @statements.all(each => each.id != id or each.to < last_day)
}

pub fn World.is_regional(self, month: Evidence, part: Str, date: Date) -> Bool {
  covering = @covering(month, part, date)
  covering.size > 0 and covering.all(each => @rules_of(month).region.has(each.country))
}

// The value of one item, and the regional part of it, before its own threshold is applied.
fn World.take_apart(self, month: Evidence, name: Str, date: Date) -> (Int, Int) {
  price = price_of(month, name).map(row => row.price.units)
  if bought.has(name) {
    value = price else panic("bought parts have prices")
    return (value, if @is_regional(month, name, date) { value } else { 0 })
  }

  var value = 0, regional = 0
  for row in month.parts.filter(each => each.parent == name) {
    for _ in 0..row.quantity {
      (part_value, part_regional) = @take_apart(month, row.part, date)
      value += part_value
      regional += match @rules_of(month).subassemblies.get(row.part) {
        some(rule) if part_regional * 10_000 >= part_value * rule.threshold.units => part_value
        some(rule) if rule.roll_down => 0
        else => part_regional
      }
    }
  }

  own_work = (price else value) - value
  (value + own_work, regional + own_work)
}

// Every single piece in one of the item, at any depth.
fn pieces(month: Evidence, name: Str) -> List<Text> {
  var found = List<Text>()
  for row in month.parts.filter(each => each.parent == name) {
    for _ in 0..row.quantity { found.append([Text(row.part)] + pieces(month, row.part)) }
  }

  found
}

// The names of all that's in the whole, at any depth. That includes the whole only if its parts
// list contains itself.
pub fn parts_in(month: Evidence, whole: Str) -> List<Text> {
  var found = List<Text>()
  while month.parts.first_where(row => {
    (row.parent == whole or found.has(row.parent)) and not found.has(row.part)
  }) is some(row) {
    found.push(row.part)
  }

  found
}

pub fn World.figures(self, month: Evidence, model: Str) -> Figures {
  var units = 0, value = 0, regional = 0, statuses = Map<Text, figures.Status>()
  for row in month.production.filter(each => each.model == model and each.units > 0) {
    vehicle = row.variant else row.model
    one = @take_apart(month, vehicle, row.date)
    units += row.units
    value += one.0 * row.units
    regional += one.1 * row.units
    for name, rule in @rules_of(month).subassemblies {
      (part_value, part_regional) = @take_apart(month, name, row.date)
      if part_value == 0 or not pieces(month, vehicle).has(name) { continue }
      edit status = statuses.get_or_insert(name, figures.Status {})
      if part_regional * 10_000 >= part_value * rule.threshold.units {
        status.originating += row.units
      } else {
        status.short += row.units
      }
    }
  }

  Figures { units, value, regional, subassemblies: statuses }
}

// Tries a regional statement for the whole year, and sees what the model gains.
pub fn World.gap(self, year: Int, model: Str, supplier: Label, part: Label) -> Gap? {
  var hoped = copy self
  hoped.statements.push(Statement {
    id: "hoped",
    supplier,
    part,
    country: "US",
    from: Date { year, month: 1, day: 1 },
    to: Date { year, month: 12, day: 31 },
  })

  var dates = List<Date>(), uncovered = 0, gain = 0
  for _, month in @months {
    if month.month.year != year { continue }
    gain += hoped.figures(month, model).regional - @figures(month, model).regional
    price = price_of(month, part) else panic("bought parts have prices")
    for row in month.production.filter(each => each.model == model) {
      if price.supplier != supplier or @covering(month, part, row.date).size > 0 { continue }
      value = pieces(month, row.variant else row.model).count(name => name == part)
        * price.price.units * row.units
      uncovered += value
      if value > 0 { dates.push(row.date) }
    }
  }

  Gap { first: try dates.min(), last: try dates.max(), uncovered, gain }
}

// The least number from `low` to `high` that passes. Those above it have to pass too.
fn least(low: Int, high: Int, passes: fn(Int) -> Bool) -> Int {
  var from = low, to = high
  while from < to {
    middle = (from + to).floor_div(2)
    if passes(middle) { to = middle } else { from = middle + 1 }
  }

  from
}

// The latest month that built at least a tenth as many as each of the year's others.
pub fn World.basis(self, year: Int, model: Str) -> YearMonth? {
  built = @months
    .map((when, month) => (when, @figures(month, model).units))
    .filter(((when, units)) => when.year == year and units > 0)
  built.filter(one => built.all(other => one.1 * 10 >= other.1)).map(one => one.0).max()
}

// What the report should say of where a model stands. Each amount is found by trying numbers.
pub fn World.position(self, year: Int, model: Str) -> List<Text> {
  rule = @rules[year].models[model]
  var units = 0, value = 0, regional = 0
  for when, month in @months {
    built = @figures(month, model)
    if when.year != year or built.units == 0 { continue }
    units += built.units
    value += built.value
    regional += built.regional
  }

  basis = @basis(year, model) else return ["Nothing has been built."]
  threshold = rule.threshold.units
  room = regional - least(0, value, cents => cents * 10_000 >= value * threshold)
  verdict = if room >= 0 { "meets" } else { "is short of" }
  so_far: List<Text> = [
    "Running share: {percent(regional * 10_000 / value)}, which {verdict} the threshold",
    if room >= 0 { "Room so far: {money(room)}" } else { "Shortfall so far: {money(-room)}" },
  ]

  if units >= rule.planned_units {
    return so_far + [
      "All {rule.planned_units} planned have been built. If more will be, raise planned_units in the rules.",
    ]
  }

  year_so_far = Figures { units, value, regional }
  so_far + rest_of_year(year_so_far, rule, basis, @figures(@months[basis], model))
}

fn rest_of_year(so_far: Figures, rule: ModelRule, basis: YearMonth, usual: Figures) -> List<Text> {
  left = rule.planned_units - so_far.units
  worth = left * usual.value / usual.units
  value = so_far.value + worth
  goal = value * rule.threshold.units
  lacking = least(0, value, cents => (so_far.regional + cents) * 10_000 >= goal)
  to_build: Text = "Still to build: {left}, worth {money(worth)} at the average for {basis}"
  if lacking == 0 {
    return [to_build, "Share needed from now on: none, even if all the rest is foreign"]
  }

  if lacking > worth {
    return [
      to_build,
      "Share needed from now on: OUT OF REACH, by {money(lacking - worth)} even if all the rest is regional",
    ]
  }

  needed = least(0, 10_000, share => so_far.regional * 10_000 + worth * share >= goal)
  allowed = worth - lacking
  foreign = usual.value - usual.regional
  room =
    least(-value, value, more => (foreign + more * usual.units) * left > allowed * usual.units) - 1
  [
    to_build,
    "Share needed from now on: {percent(needed)}",
    "Foreign value allowed from now on: {money(allowed)}",
    if room >= 0 {
      "Sourcing room: {money(room)} a vehicle more can be foreign than in {basis}"
    } else {
      "Sourcing room: NONE; {money(-room)} a vehicle less has to be foreign than in {basis}"
    },
  ]
}

// The basis month's files, if the model has a sourcing room.
fn World.behind_room(self, year: Int, model: Str) -> Evidence? {
  if not @position(year, model).any(line => line.starts_with("Sourcing room")) { return none }
  @months[try @basis(year, model)]
}

fn table_of(title: Str, header: Str, rows: [Text], top: Int) -> List<Text> {
  if rows.is_empty() { return [] }
  var lines: List<Text> = ["{title} ({min(top, rows.size)} of {rows.size}):", header]
  lines.extend(rows.first_items(top))
  lines
}

// Each margin is found by taking away a cent at a time.
pub fn World.margin_table(self, year: Int, model: Str, top: Int) -> List<Text> {
  month = @behind_room(year, model) else return []
  built = month.production.filter(row => row.model == model and row.units > 0)
  date = built.map(row => row.date).max() else panic("a basis month built some")

  var rows = List<(Int, Text)>()
  for name, rule in @rules_of(month).subassemblies {
    if not built.any(row => pieces(month, row.variant else row.model).has(name)) { continue }
    (value, regional) = @take_apart(month, name, date)
    threshold = rule.threshold.units
    if value == 0 or regional * 10_000 < value * threshold { continue }

    var margin = 0
    while (regional - margin - 1) * 10_000 >= value * threshold { margin += 1 }
    share = percent(regional * 10_000 / value)
    rows.push((margin, "{name} {share} {percent(threshold)} {money(margin)}"))
  }

  table_of(
    "Subassemblies nearest their thresholds on {date}",
    "Subassembly Share Threshold Margin",
    rows.sorted().map(row => row.1),
    top,
  )
}

pub fn World.days_to_come(self, year: Int) -> List<Date> {
  Date { year, month: 1, day: 1 }.through(Date { year, month: 12, day: 31 })
    .filter(date => @months.all((when, _) => date < when.first_day() or when.last_day() < date))
}

// Each part is tried on every day of the year.
pub fn World.lapse_table(self, year: Int, model: Str, top: Int) -> List<Text> {
  month = @behind_room(year, model) else return []
  to_come = @days_to_come(year)

  var rows = List<(Int, Text)>()
  for price in month.prices {
    supplier = price.supplier else continue
    var covered = 0
    for row in month.production {
      if row.model != model or not @is_regional(month, price.part, row.date) { continue }
      count = pieces(month, row.variant else row.model).count(name => name == price.part)
      covered += count * row.units * price.price.units
    }

    from = to_come.filter(date => not @is_regional(month, price.part, date)).min() else continue
    if covered > 0 {
      rows.push((-covered, "{supplier} {price.part} {from} {money(covered)}"))
    }
  }

  table_of(
    "Parts that stop being regional",
    "Supplier Part Foreign from Covered in {month.month}",
    rows.sorted().map(row => row.1),
    top,
  )
}

// The parts that are in some model's vehicles of its basis month.
pub fn World.parts_in_bases(self, year: Int) -> List<Text> {
  bought.filter(part => models.any(model => {
    @basis(year, model) is some(basis) and is_used(@months[basis], model, part)
  }))
}

fn is_used(month: Evidence, model: Str, name: Str) -> Bool {
  month.production.any(row => {
    row.model == model and row.units > 0 and pieces(month, row.variant else row.model).has(name)
  })
}

// The rows that leave a cell empty where an earlier-dated one of their option and part gives it.
pub fn unclear_rows(rows: [Row]) -> List<Row> {
  rows.filter(row => {
    earlier = rows.filter(each => {
      each.option == row.option and each.part == row.part and each.from < row.from
    })

    row.country is none and earlier.any(each => each.country is not none)
      or row.price is none and earlier.any(each => each.price is not none)
  })
}

// The month's files and the statements, as they would be on this day with an option's rows.
pub fn World.with_option(self, month: Evidence, rows: [Row], date: Date) -> (World, Evidence) {
  var world = World {
    rules: @rules,
    statements: @statements,
    withdrawn: @withdrawn,
    last_days: @last_days,
  }

  var repriced = copy month
  for part in bought {
    begun = rows.filter(row => row.part == part and row.from <= date)
    row = begun.max_by(each => each.from) else continue
    was = price_of(month, part) else panic("bought parts have prices")
    if row.country is some(country) {
      supplier = was.supplier else panic("bought parts have suppliers")
      world.statements.retain(each => each.part != part)
      world.statements.push(Statement { id: "bid", supplier, part, country, from: date, to: date })
    }

    more = (row.price else was.price).units - was.price.units
    for edit price in repriced.prices {
      count = if price.part == part {
        1
      } else {
        pieces(month, price.part).count(name => name == part)
      }

      price.price = Hundredths.units(price.price.units + count * more)
    }
  }

  (world, repriced)
}

// A model's basis-month vehicles on one day, and the subassemblies that are short on it.
data Built { value: Int = 0, regional: Int = 0, short: List<Text> = [] }

fn World.build_on(self, basis: Evidence, model: Str, rows: [Row], date: Date) -> Built {
  (world, month) = @with_option(basis, rows, date)
  var built = Built {}
  for row in month.production.filter(each => each.model == model and each.units > 0) {
    (value, regional) = world.take_apart(month, row.variant else row.model, date)
    built.value += value * row.units
    built.regional += regional * row.units
  }

  for name, rule in @rules_of(month).subassemblies {
    (value, regional) = world.take_apart(month, name, date)
    if regional * 10_000 < value * rule.threshold.units { built.short.push(name) }
  }

  built
}

// `built` is the year to date, and `usual` is how many vehicles each of the days has.
data Year { rule: ModelRule, built: Figures, usual: Int }

fn Year.totals(self, days: [Built]) -> (Int, Int) {
  left = @rule.planned_units - @built.units
  (
    @built.value + left * days.sum(day => day.value) / (@usual * days.size),
    @built.regional + left * days.sum(day => day.regional) / (@usual * days.size),
  )
}

fn Year.meets(self, days: [Built]) -> Bool {
  (value, regional) = @totals(days)
  regional * 10_000 >= value * @rule.threshold.units
}

fn Year.row(self, days: [Built]) -> Text {
  (value, regional) = @totals(days)
  room = regional - least(0, value, cents => cents * 10_000 >= value * @rule.threshold.units)
  result = if @meets(days) { "meets" } else { "SHORT" }
  "{money(value)} {money(regional)} {percent(regional * 10_000 / value)} {money(room)} {result}"
}

// What `project` should say of a model, with single spaces and no blank lines.
pub fn World.projection(self, year: Int, model: Str, rows: [Row]) -> List<Text> {
  position = @position(year, model)
  if not position.any(line => line.starts_with("Still to build")) { return position.last_items(1) }

  basis = @months[@basis(year, model) else panic("what's still to build has a basis")]
  loaded =
    @months.values().filter(each => each.month.year == year).map(each => @figures(each, model))
  built = Figures {
    units: loaded.sum(each => each.units),
    value: loaded.sum(each => each.value),
    regional: loaded.sum(each => each.regional),
  }

  so_far = Year { rule: @rules[year].models[model], built, usual: @figures(basis, model).units }
  dates = @days_to_come(year)
  standing = dates.map(date => @build_on(basis, model, [], date))

  left = so_far.rule.planned_units - built.units
  var changes = List<Text>()
  var lines: List<Text> = [
    "Still to build: {left} over {dates.size} days, like those of {basis.month}",
    "At the year's end Value Regional Share Room Result Meets if held until",
    "As things stand {so_far.row(standing)}",
  ]
  for option in Set.of(rows.map(row => row.option)) {
    days =
      dates.map(date => @build_on(basis, model, rows.filter(row => row.option == option), date))
    var line: Text = "{option} {so_far.row(days)}"
    if not so_far.meets(days) {
      until = dates.first_where(start => so_far.meets(List.filled_by(dates.size, at => {
        if dates[at] < start { standing[at] } else { days[at] }
      })))

      line.add(if until is some(date) { " {date}" } else { " never" })
    }

    lines.push(line)
    var unlisted = made.filter(name => is_used(basis, model, name)).sorted()
    for at, day in days {
      for name in unlisted.filter(each => day.short.has(each) != standing[at].short.has(each)) {
        unlisted.retain(each => each != name)
        changes.push(
          "{option} {name} {dates[at]} {if day.short.has(name) { "not " } else { "" }}originating"
        )
      }
    }
  }

  if changes.is_empty() { return lines }
  lines + ["Subassemblies that change status:", "Option Subassembly From Status"] + changes
}
