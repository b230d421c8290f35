import ./intake
import ./samples { january, parts_csv, prices_csv, production_csv, year_rules }

test "each item is assembled once, and what no vehicle uses is left out" {
  month = intake.parse(january, production_csv, parts_csv + "\nspare,unpriced,1", prices_csv)
  assembled = assemble(month, year_rules())
  expect assembled.bom.items.map(item => item.name).sorted()
    == ["Sedan", "block", "chip", "engine", "pump", "seat"]
  expect assembled.bom.items[assembled.position("engine")].value == 400_00
}

test "the order of rows doesn't matter" {
  lines = parts_csv.lines()
  reordered = "{lines[0]}\r\n{lines[1..].reversed().join("\r\n")}"
  expect intake.parse(january, production_csv, reordered, prices_csv) == samples.january_evidence()
}

// Each of these replaces some text in the sample's files.
table Mistake     | was: Str      | now: Str                   | problem: Str {
  wrong_month     | "01-20"       | "02-20"                    | "production.csv: 2026-02-20 isn't in 2026-01"
  day_twice       | "01-20"       | "01-10"                    | "production.csv: Sedan has two rows for 2026-01-10"
  part_twice      | "engine,pump" | "engine,chip"              | "parts.csv: engine lists chip twice"
  price_twice     | "pump,Flow"   | "chip,Flow"                | "prices.csv: chip has two rows"
  no_list         | "\nSedan,"    | "\nSaloon,"                | "parts.csv: Sedan was built, but has no parts list"
  no_price        | "pump,Flow"   | "pomp,Flow"                | "prices.csv: pump has no price and no parts list"
  no_supplier     | "Flow"        | ""                         | "prices.csv: pump has no supplier and no parts list"
  bought_and_made | "engine,,"    | "engine,Acme,"             | "prices.csv: engine has a supplier and a parts list, but is either bought or made"
  underpriced     | "400.00"      | "299.99"                   | "prices.csv: engine is priced below its parts, which are worth 300.00"
  cycle           | "engine,pump" | "engine,Sedan"             | "parts.csv: Sedan contains itself: Sedan > engine > Sedan"
  in_itself       | "engine,pump" | "engine,engine"            | "parts.csv: engine contains itself: engine > engine"
  overflow        | "seat,4"      | "seat,9000000000000000000" | "the parts of Sedan are worth too much to count"
  part_of_a_cent  | "190.00"      | "190.001"                  | "prices.csv: price: must be a number with at most 2 decimal places, on line 4"
  negative_price  | "190.00"      | "-190.00"                  | "prices.csv: price: must be 0 to 1000000000000000, on line 4"
  no_quantity     | "seat,4"      | "seat,0"                   | "parts.csv: quantity: must be at least 1, on line 3"
}

fn assemble_with(mistake: Mistake) -> Assembled {
  files =
    [production_csv, parts_csv, prices_csv].map(file => file.replace(mistake.was, mistake.now))
  assemble(intake.parse(january, files[0], files[1], files[2]), year_rules())
}

test "files that can't be counted exactly are refused" {
  mistake = each(Mistake.all)
  expect assemble_with(mistake) fails input.Refusal { message: mistake.problem }
}
