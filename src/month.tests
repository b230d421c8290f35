import ./figures { Status }
import ./input { Refusal }
import ./intake
import ./samples { january, parts_csv, prices_csv, production_csv, register_of, statement_rows }

fn sedan(
  production: Str,
  on_file: Str,
  parts: Str = parts_csv,
  prices: Str = prices_csv,
) -> Figures {
  month = Month.new(intake.parse(january, production, parts, prices), samples.year_rules())
  month.figures(register_of(on_file)).get("Sedan") else panic("Sedans were built")
}

test "an engine at exactly its threshold rolls up" {
  expect sedan(production_csv, statement_rows) == Figures {
    units: 100,
    value: 100_000_00,
    regional: 80_000_00,
    subassemblies: Map.of_pairs([("engine", Status { originating: 100 })]),
  }
}

test "a statement that ends in the month covers only the vehicles built by then" {
  expiring =
    statement_rows.replace("pump,MX,2026-01-01,2026-12-31", "pump,MX,2026-01-01,2026-01-19")
  result = sedan(production_csv, expiring)
  expect result.regional == 60 * 800_00 + 40 * 690_00
  expect result.subassemblies.get("engine") == Status { originating: 60, short: 40 }
}

test "with no statements, only the carmaker's own work is regional" {
  expect sedan(production_csv, on_file: "").regional == 100 * 300_00
}

test "variants are averaged with their model, by value" {
  production = "date,model,variant,units\n2026-01-10,Sedan,,3\n2026-01-10,Sedan,Sport,1"
  result = sedan(production, statement_rows, parts_csv + "\nSport,Sedan,1\nSport,chip,5")
  expect (result.units, result.value, result.regional) == (4, 4500_00, 3200_00)
}

test "production that can't be measured is refused" {
  unknown = "date,model,variant,units\n2026-01-10,Coupe,Sedan,1"
  expect sedan(unknown, statement_rows) fails Refusal {
    message: "Coupe was built in 2026-01, but isn't a model in the rules",
  }

  expect sedan(
    production_csv,
    statement_rows,
    "parent,part,quantity\nSedan,air,1",
    "part,supplier,price\nair,Sky,0",
  ) fails Refusal { message: "prices.csv: Sedan is worth nothing, so it has no share" }
  expect sedan(production_csv.replace("60", "1000000000000"), statement_rows) fails Refusal {
    message: "the production of Sedan in 2026-01 is too large to count",
  }
}
