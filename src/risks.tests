// Compares the report's tables of risks with the slow model.
import random
import ./generate { month_via_csv, random_month, random_rules, random_statements, years }
import ./journal { Journal }
import ./ledger { Ledger }
import ./model { World, models }
import ./report

const now = Moment.epoch()

// Some of a calendar's months, with enough statements that most parts are regional for a while.
fn random_ledger(seed: u32) -> (World, Ledger) {
  var rng = random.new(seed), world = World {}, ledger = Ledger.new(Journal.new())
  calendar = generate.random_calendar(edit rng)
  for year in years {
    world.rules[year] = random_rules(edit rng, year)
    ledger.set_rules(world.rules[year], none, now)
  }

  for when in rng.sample(calendar, rng.between(1, 4)) {
    world.months[when] = random_month(edit rng, when)
    ledger.load_month(month_via_csv(edit rng, world.months[when]), none, now)
  }

  for _ in 0..4 {
    world.statements.append(random_statements(edit rng, calendar, world.statements))
  }

  ledger.add_statements(world.statements, now)
  for statement in rng.sample(world.statements, 2) {
    last_day = generate.random_date(edit rng, calendar)
    if not world.can_end(statement.id, last_day) { continue }
    world.last_days[statement.id] = last_day
    ledger.end(statement.id, last_day, "a move", now)
  }

  if rng.choice(world.statements) is some(statement) {
    world.withdrawn.add(statement.id)
    ledger.withdraw(statement.id, "an audit", now)
  }

  (world, ledger)
}

// The lines of all the tables with this title, with single spaces between their words.
fn tables_in(page: Str, title: Str) -> List<Text> {
  page.split_text("\n\n")
    .filter(paragraph => paragraph.starts_with("  {title}"))
    .flat_map(paragraph => paragraph.lines().map(line => line.words().list().join(" ")))
}

test "the subassemblies nearest their thresholds agree with the model" (seed: u32) {
  (world, ledger) = random_ledger(seed)
  for year in years {
    for top in [1, 9] {
      expect tables_in(report.year_to_date(ledger, year, none, top), "Subassemblies")
        == models.flat_map(model => world.margin_table(year, model, top))
    }
  }
}

test "the parts that stop being regional agree with the model" (seed: u32) {
  (world, ledger) = random_ledger(seed)
  for year in years {
    for top in [1, 9] {
      expect tables_in(report.year_to_date(ledger, year, none, top), "Parts")
        == models.flat_map(model => world.lapse_table(year, model, top))
    }
  }
}
