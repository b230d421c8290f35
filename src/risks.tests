// Compares the report's tables of risks with the slow model.
import random { Rng }
import ./generate { add_random_statements, ledger_of, random_month, random_rules, years }
import ./model { World, models }
import ./report

// Two years' rules, and some of a calendar's months.
fn random_months_in_two_years(edit rng: Rng) -> World {
  var world = World {}
  calendar = generate.random_calendar(edit rng)
  for year in years { world.rules[year] = random_rules(edit rng, year) }
  for when in rng.sample(calendar, rng.between(1, 4)) {
    world.months[when] = random_month(edit rng, when)
  }

  add_random_statements(edit rng, edit world, calendar)
  world
}

// The lines of all the tables with this title, with single spaces between their words.
fn tables_in(page: Str, title: Str) -> List<Text> {
  page.split_text("\n\n")
    .filter(paragraph => paragraph.starts_with("  {title}"))
    .flat_map(paragraph => paragraph.lines().map(line => line.words().list().join(" ")))
}

test "the subassemblies nearest their thresholds agree with the model" (seed: u32) {
  var rng = random.new(seed)
  world = random_months_in_two_years(edit rng)
  ledger = ledger_of(edit rng, world, :months_first)
  for year in years {
    for top in [1, 9] {
      expect tables_in(report.year_to_date(ledger, year, none, top), "Subassemblies")
        == models.flat_map(model => world.margin_table(year, model, top))
    }
  }
}

test "the parts that stop being regional agree with the model" (seed: u32) {
  var rng = random.new(seed)
  world = random_months_in_two_years(edit rng)
  ledger = ledger_of(edit rng, world, :months_first)
  for year in years {
    for top in [1, 9] {
      expect tables_in(report.year_to_date(ledger, year, none, top), "Parts")
        == models.flat_map(model => world.lapse_table(year, model, top))
    }
  }
}
