import random
import ./generate
import ./model

const header = "option,part,from,country,price"

fn read_rows(rows: [Str]) -> List<Option> { parse("options.csv", "{header}\n{rows.join("\n")}") }

test "rows with the same option go together, in the order that the file first names them" {
  found = read_rows([
    "swap,pump,2026-03-01,CN,",
    "bid, pump ,2026-03-01,,95",
    "swap,seat,2026-03-01,US,1.50",
  ])
  expect found.map(option => "{option.name}: {option.by_part.keys().join(" ")}")
    == ["swap: pump seat", "bid: pump"]
}

test "only the latest row that has begun is in force" {
  found = read_rows([
    "bid,pump,2026-06-01,CN,",
    "bid,pump,9999-12-31,JP,",
    "bid,pump,2026-03-01,US,",
  ])
  (day, country) =
    each(("2026-02-28", "--"), ("2026-03-01", "US"), ("2026-05-31", "US"), ("2026-06-01", "CN"))
  date = Date.parse(day) else panic("that's a date")
  expect (in_force(found[0].by_part["pump"], date)?.country else "--") == country
}

table Mistake | row: Str                     | message: Str {
  empty       | "bid,seat,2026-04-01,,"      | "option bid: seat has neither a country nor a price"
  free        | "bid,seat,2026-04-01,US,0.0" | "option bid: seat has a price of zero"
  repeated    | "bid,pump,2026-03-01,,95.00" | "option bid: pump has two rows for 2026-03-01"
  no_country  | "bid,pump,2026-04-01,,95.00" | "option bid: pump needs a country on 2026-04-01, since an earlier row gives one"
  no_price    | "bid,pump,2026-04-01,CN,95"  | "option bid: pump needs a price on 2026-05-01, since an earlier row gives one"
}

test "a row that's refused is named by its option and its part" {
  mistake = each(Mistake.all)
  expect read_rows([
    "bid,pump,2026-03-01,CN,",
    "bid,pump,2026-05-01,CN,",
    mistake.row,
  ]) fails Refusal { message: mistake.message }
}

test "a cell is refused if it would be in another file" {
  cells = each("2026-02-30,US,1", ",US,1", "2026-03-01,us,1", "2026-03-01,,-1", "2026-03-01,,0.001")
  expect read_rows(["bid,pump,{cells}"]) fails Refusal { .. }
}

test "the price column is optional, but isn't taken for an extra one if it has a capital" {
  expect parse("options.csv", "option,part,from,country\nbid,pump,2026-03-01,CN").size == 1
  expect parse(
    "options.csv",
    "option,part,from,country,Price\nbid,pump,2026-03-01,CN,95",
  ) fails Refusal { message: "options.csv: the column Price has to be named price" }
}

test "a file is refused just when a row leaves empty what an earlier-dated one gives" (seed: u32) {
  var rng = random.new(seed)
  dates = List.filled_by(4, at => Date { year: 2026, month: at + 1, day: 1 })
  rows = generate.random_option_rows(edit rng, ["pump", "seat"], dates)
  unclear = model.unclear_rows(rows)
  _ = generate.options_via_csv(rows) catch e {
    expect unclear.any(row => e.message.starts_with("option {row.option}: {row.part} needs"))
    return
  }

  expect unclear.is_empty()
}
