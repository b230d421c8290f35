// A month's production, parts lists and prices, as they were loaded.
import csv
import time { Date, YearMonth }
import ./bom { Quantity }
import ./content { Units }
import ./input { Hundredths, Label, refusal }

pub type Money = Hundredths where 0 <= it <= 1_000_000_000_000_000

// Vehicles built on one day. A variant has its own parts list, and is averaged with its model.
pub data Production { date: Date, model: Label, variant: Label?, units: Units }
pub data PartUse { parent: Label, part: Label, quantity: Quantity }

// The whole value of one. Only a bought part has a supplier.
pub data Price { part: Label, supplier: Label?, price: Money }

pub Production is csv.Csv
pub PartUse is csv.Csv
pub Price is csv.Csv

pub data Evidence {
  month: YearMonth,
  production: List<Production>,
  parts: List<PartUse>,
  prices: List<Price>,
}

// The name of the parts list that these vehicles were built from.
pub fn Production.vehicle(self) -> Str { @variant else @model }

// Each parent's rows, by its name.
pub fn Evidence.parts_lists(self) -> Map<Text, List<PartUse>> {
  @parts.group_by(row => Text(row.parent))
}

// Rows are sorted, so that the same evidence is equal in any order. A repeated row is refused and
// not added up: an indented export repeats a shared subassembly's list wherever it's used.
pub fn parse(month: YearMonth, production_csv: Str, parts_csv: Str, prices_csv: Str) -> Evidence {
  claim if succeeds {
    result.month == month
      and is_permutation(
        result.production,
        input.rows<Production>("production.csv", production_csv, ["variant"]),
      )
      and is_permutation(result.parts, input.rows<PartUse>("parts.csv", parts_csv))
      and is_permutation(result.prices, input.rows<Price>("prices.csv", prices_csv))
  }

  claim if succeeds {
    no_build_twice(result.production)
      and no_part_twice(result.parts)
      and no_price_twice(result.prices)
  }

  Evidence {
    month,
    production: checked_production(month, input.rows<Production>("production.csv", production_csv, [
      "variant",
    ])),
    parts: checked_parts(input.rows<PartUse>("parts.csv", parts_csv)),
    prices: checked_prices(input.rows<Price>("prices.csv", prices_csv)),
  }
}

// A name has just one parts list, so two models that shared a variant would be merged.
pub fn Evidence.check_variants(self) {
  claim succeeds == has_no_shared_variant(@production)

  var models = Map<Text, Text>()
  for done, row in @production {
    invariant every each in @production[..done] {
      if each.variant is some(name) { models.get(name) == each.model }
    }

    invariant every name, model in models {
      any each in @production { each.variant == name and each.model == model }
    }

    variant = row.variant else continue
    first = models.get_or_insert(variant, row.model)
    if first != row.model {
      fail refusal(
        "production.csv: {variant} is a variant of both {first} and {row.model}; give each its own name"
      )
    }
  }
}

fn checked_production(month: YearMonth, take rows: List<Production>) -> List<Production> {
  claim if succeeds { is_permutation(result, old rows) }
  claim if succeeds {
    every row in result { row.date.year_month() == month }
  }

  claim if succeeds { no_build_twice(result) }

  rows.sort_by(row => (row.date, row.model[..], row.vehicle()))
  if rows.first_where(row => row.date.year_month() != month) is some(row) {
    fail refusal("production.csv: {row.date} isn't in {month}")
  }

  if first_repeat(
    rows,
    (a, b) => a.date == b.date and a.model == b.model and a.vehicle() == b.vehicle(),
  ) is some(row) {
    fail refusal("production.csv: {row.vehicle()} has two rows for {row.date}")
  }

  rows
}

fn checked_parts(take rows: List<PartUse>) -> List<PartUse> {
  claim if succeeds { is_permutation(result, old rows) and no_part_twice(result) }

  rows.sort_by(row => (row.parent[..], row.part[..]))
  if first_repeat(rows, (a, b) => a.parent == b.parent and a.part == b.part) is some(row) {
    fail refusal("parts.csv: {row.parent} lists {row.part} twice")
  }

  rows
}

fn checked_prices(take rows: List<Price>) -> List<Price> {
  claim if succeeds { is_permutation(result, old rows) and no_price_twice(result) }

  rows.sort_by(row => row.part[..])
  if first_repeat(rows, (a, b) => a.part == b.part) is some(row) {
    fail refusal("prices.csv: {row.part} has two rows")
  }

  rows
}

fn first_repeat<T>(sorted: [T], is_same: fn(T, T) -> Bool) -> read T? {
  claim (result is none) == every at in 1..sorted.size { not is_same(sorted[at - 1], sorted[at]) }

  for at in 1..sorted.size {
    if is_same(sorted[at - 1], sorted[at]) { return sorted[at] }
  }

  none
}

spec fn no_build_twice(rows: [Production]) -> Bool {
  every a in 0..rows.size, b in 0..a {
    rows[a].date != rows[b].date
      or rows[a].model != rows[b].model
      or (rows[a].variant else rows[a].model) != (rows[b].variant else rows[b].model)
  }
}

spec fn no_part_twice(rows: [PartUse]) -> Bool {
  every a in 0..rows.size, b in 0..a {
    rows[a].parent != rows[b].parent or rows[a].part != rows[b].part
  }
}

spec fn no_price_twice(rows: [Price]) -> Bool {
  every a in 0..rows.size, b in 0..a { rows[a].part != rows[b].part }
}

// No variant's name is given to two models.
pub spec fn has_no_shared_variant(rows: [Production]) -> Bool {
  every a in rows, b in rows {
    if a.variant is not none and a.variant == b.variant { a.model == b.model }
  }
}

// No parts list contains itself, directly or through others.
pub spec fn has_no_circle(rows: [PartUse]) -> Bool {
  every circle: List<PartUse> {
    if is_circle(circle) {
      any row in circle { not rows.has(row) }
    }
  }
}

// Each row's part is the next one's parent, and the last one's part is the first one's parent.
pub spec fn is_circle(rows: [PartUse]) -> Bool {
  rows.size > 0
    and rows[rows.size - 1].part == rows[0].parent
    and every at in 1..rows.size { rows[at - 1].part == rows[at].parent }
}
