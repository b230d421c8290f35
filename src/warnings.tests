import random
import time { YearMonth }
import ./evidence { PartUse, Production }
import ./generate { random_calendar, random_date, random_month, random_rules, random_statements }
import ./intake
import ./model { made, models, parts_in }
import ./samples { january, parts_csv, prices_csv }

// The names that the warning with this wording lists.
fn named_in(warnings: [Text], wording: Str) -> List<Text> {
  line = warnings.first_where(each => each.contains(wording)) else return []
  line.split_text(": ").list()[2].split_text(", ").map(name => Text(name))
}

fn with_their_parts(month: Evidence, wholes: [Text]) -> List<Text> {
  wholes + wholes.flat_map(whole => parts_in(month, whole))
}

// The model built something, but not from its own list, and has no row without a variant.
fn is_left_out(month: Evidence, model: Str) -> Bool {
  built = month.production.filter(row => row.units > 0)
  built.any(row => row.model == model)
    and not with_their_parts(month, built.map(row => Text(row.variant else row.model))).has(model)
    and not month.production.any(row => row.model == model and row.variant is none)
}

test "a model is named just when it's left out of all that was built" (seed: u32) {
  var rng = random.new(seed)
  var month = random_month(edit rng, YearMonth { year: 2027, month: 1 })
  month.production.retain(_ => rng.below(6) == 0)

  // A variant may hold either model, at any depth, or have a model's name.
  var names = copy models
  for variant in ["Base", "Sport", "Tourer"] {
    for part in names + ["a"] {
      if part == "a" or rng.below(3) == 0 {
        month.parts.push(PartUse { parent: variant, part, quantity: 1 })
      }
    }

    names.push(variant)
  }

  for variant in rng.sample(names, 3) {
    month.production.push(Production {
      date: month.month.first_day(),
      model: models[rng.below(2)],
      variant,
      units: rng.below(2),
    })
  }

  named = named_in(about_month(month, random_rules(edit rng, 2027)), "aren't counted")
  expect models.filter(name => named.has(name)) == models.filter(name => is_left_out(month, name))
}

test "no parts list goes uncounted without a word, unless production explains it" (seed: u32) {
  var rng = random.new(seed)
  var month = random_month(edit rng, YearMonth { year: 2027, month: 1 })
  month.production.retain(_ => rng.below(3) == 0)
  named = named_in(about_month(month, random_rules(edit rng, 2027)), "aren't counted")

  listed = month.production.map(row => Text(row.vehicle()))
  idle = models.filter(name => not month.production.any(row => row.model == name and row.units > 0))
  for list in made {
    is_explained = with_their_parts(month, listed + idle).has(list) and not is_left_out(month, list)
    expect is_explained or with_their_parts(month, named).has(list)
    expect not (is_explained and named.has(list))
  }
}

// The warnings for the sample January, with these rows added to its prices and its production.
fn about_january(prices: [Text], production: [Text] = []) -> List<Text> {
  month = intake.parse(
    january,
    "date,model,variant,units\n2026-01-10,Sedan,,1\n{production.join("\n")}",
    parts_csv,
    "{prices_csv}\n{prices.join("\n")}",
  )
  about_month(month, samples.year_rules())
}

test "a variant's price needs no parts list, but that of a model outside the rules does" {
  warnings = about_january(
    ["Sport,,9.00", "Coupe,,8.00", "sticker,Fab,0.00"],
    [
      "2026-01-10,Sedan,Sport,0",
      "2026-01-10,Coupe,,0",
    ],
  )
  expect named_in(warnings, "are priced") == ["Coupe", "sticker"]
}

test "prices are counted only from the eleventh" {
  (count, ending) = each((10, "p1, p0"), (11, "p2, p1 and 1 more"), (1010, "p1000 and 1,000 more"))
  expect about_january(List.filled_by(count, at => "p{at},Fab,{at}"))[0].ends_with(ending)
}

test "a price is named just when no parts list, model or variant has its name" (seed: u32) {
  var rng = random.new(seed)
  var month = random_month(edit rng, YearMonth { year: 2027, month: 1 })
  month.parts.retain(_ => rng.below(5) == 0)
  month.production.retain(_ => rng.below(3) == 0)

  var expected = List<Text>()
  for price in Set.of(month.prices.map(row => row.price.units)).keys().sorted().reversed() {
    names = month.prices.filter(row => row.price.units == price).map(row => Text(row.part))
    expected.append(names.sorted().filter(name => {
      month.parts.all(row => row.parent != name and row.part != name)
        and month.production.all(row => row.variant != name)
        and not models.has(name)
    }))
  }

  expect named_in(about_month(month, random_rules(edit rng, 2027)), "are priced") == expected
}

// A register, with the statements that it was given and the days on which some were ended.
data Filed { register: Register, on_file: List<Statement>, last_days: Map<Text, Date> }

fn random_filed(edit rng: random.Rng, calendar: [YearMonth]) -> Filed {
  var register = Register.new(), on_file = List<Statement>()
  for _ in 0..rng.between(1, 5) {
    on_file.append(random_statements(edit rng, calendar, on_file))
  }

  var last_days = Map<Text, Date>()
  for statement in on_file {
    _ = register.add(statement)
    if rng.below(10) == 0 { register.withdraw(statement.id) }
    if rng.below(5) == 0 {
      last_days[statement.id] = random_date(edit rng, calendar)
      register.end(statement.id, last_days[statement.id])
    }
  }

  Filed { register, on_file, last_days }
}

// Every pair is tried in which one is among `given`.
fn Filed.disagreements(self, given: [Statement]) -> List<Text> {
  live = @on_file.filter(each => not @register.is_withdrawn(each.id))
  var found = List<Text>()
  for (_, part), filed in live.group_by(each => (each.supplier, each.part)) {
    at_odds = filed.filter(a => filed.any(b => {
      a.country != b.country
        and a.from <= b.to
        and b.from <= a.to
        and @last_days.all((id, last) => id != a.id and id != b.id or max(a.from, b.from) <= last)
        and (given.has(a) or given.has(b))
    }))

    if at_odds.is_empty() { continue }
    found.push_unique("{at_odds.map(each => Text(each.id)).sorted().join(" and ")} for {part}")
  }

  found.sorted()
}

test "a disagreement names just those statements that a loaded one is at odds with" (seed: u32) {
  var rng = random.new(seed)
  calendar = random_calendar(edit rng)
  filed = random_filed(edit rng, calendar)
  loaded = filed.on_file.filter(_ => rng.below(2) == 0)
  expect named_in(about_statements(loaded, filed.register), "different countries")
    == filed.disagreements(loaded)
}

test "an end names just those statements that the ended one is then at odds with" (seed: u32) {
  var rng = random.new(seed)
  calendar = random_calendar(edit rng)
  var filed = random_filed(edit rng, calendar)
  for id in Set.of(filed.on_file.map(each => Text(each.id))) {
    if filed.register.is_withdrawn(id) { continue }
    last_day = random_date(edit rng, calendar)
    filed.last_days[id] = last_day
    filed.register.end(id, last_day)
    expect named_in(about_end(id, last_day, filed.register), "different countries")
      == filed.disagreements(filed.on_file.filter(each => each.id == id))
  }
}
