// The checks that run only when a month is loaded or corrected, and never on a month that's on
// file. A new reason to refuse a month belongs in `check`, since an older ledger's months may fail
// it, and they still have to open. What's checked each time that a month is worked out is in
// assembly.stet.
import time { YearMonth }
import ./assembly
import ./evidence { Evidence, PartUse, Price, Production }
import ./input { refusal }

part intake_rules

// Reads a month's files, and checks their rows. Rows are sorted, so that the same evidence is equal
// in any order. A repeated row is refused and not added up: an indented export repeats a shared
// subassembly's list wherever it's used.
pub fn parse(month: YearMonth, production_csv: Str, parts_csv: Str, prices_csv: Str) -> Evidence {
  claim if succeeds {
    result.month == month
      and is_permutation(
        result.production,
        input.rows<Production>("production.csv", production_csv, ["variant"]),
      )
      and is_permutation(result.parts, input.rows<PartUse>("parts.csv", parts_csv))
      and is_permutation(result.prices, input.rows<Price>("prices.csv", prices_csv))
  }

  claim if succeeds {
    no_build_twice(result.production)
      and no_part_twice(result.parts)
      and no_price_twice(result.prices)
  }

  Evidence {
    month,
    production: checked_production(month, input.rows<Production>("production.csv", production_csv, [
      "variant",
    ])),
    parts: checked_parts(input.rows<PartUse>("parts.csv", parts_csv)),
    prices: checked_prices(input.rows<Price>("prices.csv", prices_csv)),
  }
}

fn checked_production(month: YearMonth, take rows: List<Production>) -> List<Production> {
  claim if succeeds { is_permutation(result, old rows) }
  claim if succeeds {
    every row in result { row.date.year_month() == month }
  }

  claim if succeeds { no_build_twice(result) }

  rows.sort_by(row => (row.date, row.model[..], row.vehicle()))
  if rows.first_where(row => row.date.year_month() != month) is some(row) {
    fail refusal("production.csv: {row.date} isn't in {month}")
  }

  if first_repeat(
    rows,
    (a, b) => a.date == b.date and a.model == b.model and a.vehicle() == b.vehicle(),
  ) is some(row) {
    fail refusal("production.csv: {row.vehicle()} has two rows for {row.date}")
  }

  rows
}

fn checked_parts(take rows: List<PartUse>) -> List<PartUse> {
  claim if succeeds { is_permutation(result, old rows) and no_part_twice(result) }

  rows.sort_by(row => (row.parent[..], row.part[..]))
  if first_repeat(rows, (a, b) => a.parent == b.parent and a.part == b.part) is some(row) {
    fail refusal("parts.csv: {row.parent} lists {row.part} twice")
  }

  rows
}

fn checked_prices(take rows: List<Price>) -> List<Price> {
  claim if succeeds { is_permutation(result, old rows) and no_price_twice(result) }

  rows.sort_by(row => row.part[..])
  if first_repeat(rows, (a, b) => a.part == b.part) is some(row) {
    fail refusal("prices.csv: {row.part} has two rows")
  }

  rows
}

fn first_repeat<T>(sorted: [T], is_same: fn(T, T) -> Bool) -> read T? {
  claim (result is none) == every at in 1..sorted.size { not is_same(sorted[at - 1], sorted[at]) }

  for at in 1..sorted.size {
    if is_same(sorted[at - 1], sorted[at]) { return sorted[at] }
  }

  none
}

// The ledger calls this on every month that it's given, even one that repeats what's on file.
pub fn check(month: Evidence) {
  claim if succeeds {
    has_no_shared_variant(month.production) and has_no_circle(month.parts)
  }

  check_variants(month.production)
  check_no_list_contains_itself(month)
}

// A name has just one parts list, so two models that shared a variant would be merged.
fn check_variants(production: [Production]) {
  claim succeeds == has_no_shared_variant(production)

  var models = Map<Text, Text>()
  for done, row in production {
    invariant every each in production[..done] {
      if each.variant is some(name) { models.get(name) == each.model }
    }

    invariant every name, model in models {
      any each in production { each.variant == name and each.model == model }
    }

    variant = row.variant else continue
    first = models.get_or_insert(variant, row.model)
    if first != row.model {
      fail refusal(
        "production.csv: {variant} is a variant of both {first} and {row.model}; give each its own name"
      )
    }
  }
}

// Refuses a parts list that contains itself, even if it's in no vehicle.
fn check_no_list_contains_itself(month: Evidence) {
  claim if succeeds { has_no_circle(month.parts) }

  lists = month.parts_lists()

  // Finding an order refuses such a list. The order itself is used only to prove that there's none.
  _order = assembly.parts_first(lists.keys(), lists)
  prove every circle: List<PartUse> {
    if is_circle(circle) {
      any row in circle { not month.parts.has(row) }
    }
  } by {
    circle_has_no_place(circle, month.parts, _order, _order.size)
  }
}
