import ./bom { SubassemblyRule }

const region: List<Country> = ["US"]

// A 1,000.00 car has a 100.00 engine, two 10.00 chips and three free tags. The engine has two more
// chips and a 50.00 block, and is exactly at its threshold if just the block is regional.
fn car() -> Bom {
  var bom = Bom.new()
  bom.add_bought("chip", "Fab", 10_00)
  bom.add_bought("block", "Foundry", 50_00)
  bom.add_bought("tag", "Ace", 0)
  chips = Component { item: 0, quantity: 2 }
  rule = SubassemblyRule { threshold: 8000 }
  bom.add_made("engine", 100_00, [chips, Component { item: 1, quantity: 1 }], rule)
  tags = Component { item: 2, quantity: 3 }
  bom.add_made("car", 1000_00, [chips, tags, Component { item: 3, quantity: 1 }], none)
  bom
}

// The worth of the bill's last item on 1 March, when just its second is regional as things stand.
fn tried(bom: Bom, rows: Str) -> Worth? {
  lines = rows.words().map(row => "bid,{row}").join("\n")
  found = options.parse("options.csv", "option,part,from,country,price\n{lines}")
  date = Date { year: 2026, month: 3, day: 1 }
  day = Baseline.new(bom, date, List.filled_by(bom.items.size, at => at == 1))
  Trial.new(bom, region, found[0]).on(day)[bom.items.size - 1]
}

table Bid        | rows: Str                                  | value: Cents | foreign: Cents {
  not_begun      | "chip,2026-03-02,US,1"                     | 1000_00      | 20_00
  local          | "chip,2026-03-01,US,"                      | 1000_00      | 0
  cheaper        | "chip,2026-03-01,,9"                       | 996_00       | 18_00
  dearer         | "chip,2026-03-01,,10.01"                   | 1000_04      | 40_04
  smaller_engine | "block,2026-03-01,,49.99"                  | 999_99       | 40_00
  abroad         | "block,2026-03-01,CN,"                     | 1000_00      | 90_00
  both           | "chip,2026-03-01,,11 block,2026-03-01,,58" | 1012_00      | 22_00
  overtaken      | "chip,2026-01-01,US, chip,2026-02-01,CN,9" | 996_00       | 18_00
  no_longer_free | "tag,2026-03-01,,1"                        | 1003_00      | 23_00
  not_bought     | "engine,2026-03-01,CN,1"                   | 1000_00      | 20_00
}

test "an option changes all that holds its parts, and thresholds are tested on the new values" {
  bid = each(Bid.all)
  expect tried(car(), bid.rows) == Worth { value: bid.value, foreign: bid.foreign }
}

test "an item is too much to count only if it is with all of its new prices" {
  var bom = Bom.new()
  bom.add_bought("tag", "Ace", 0)
  bom.add_bought("bar", "Ace", max_cents / 2 + 1)
  tags = Component { item: 0, quantity: max_cents - 1 }
  bom.add_made("heap", none, [tags, Component { item: 1, quantity: 1 }], none)
  bom.add_made("car", none, [Component { item: 2, quantity: 1 }], none)
  expect tried(bom, "tag,2026-01-01,,0.01 bar,2026-01-01,,0.01")?.value == max_cents
  expect tried(bom, "tag,2026-01-01,,0.01 bar,2026-01-01,,0.02") is none
  expect tried(bom, "tag,2026-01-01,,1000000000000000") is none
}
