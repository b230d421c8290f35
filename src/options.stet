// The sourcing options that an analyst wants to try.
import csv
import time { Date }
import ./evidence { Money }
import ./input { Country, Label, Refusal, refusal }

// From this day on, the part comes from this country at this price. What's empty is as things
// stand.
pub data Row { option: Label, part: Label, from: Date, country: Country?, price: Money? }

pub Row is csv.Csv

// Rows that are tried together. Each part's are in order of date.
pub type Option { pub readonly name: Text, pub readonly by_part: Map<Text, List<Row>> }
  claim every _, rows in @by_part { are_in_order(rows) }
  claim every _, rows in @by_part { undo_nothing(rows) }

// Once a part has been given a country or a price, it never goes back to how things stand.
spec fn undo_nothing(rows: [Row]) -> Bool {
  every later in 0..rows.size, earlier in 0..later {
    (rows[earlier].country is none or rows[later].country is not none)
      and (rows[earlier].price is none or rows[later].price is not none)
  }
}

pub spec fn are_in_order(rows: [Row]) -> Bool {
  every later in 0..rows.size, earlier in 0..later { rows[earlier].from < rows[later].from }
}

// The options are in the order that the file first names them.
pub fn parse(file: Str, text: Str) -> List<Option> {
  var found = List<Option>()
  for name, rows in input.rows<Row>(file, text, ["price"]).group_by(row => Text(row.option)) {
    found.push(Option.new(name, rows))
  }

  found
}

// With no rows, an option is just as things stand.
pub fn Option.unchanged() -> Option { Option { name: "as things stand", by_part: Map() } }

fn Option.new(name: Str, rows: [Row]) -> Option {
  var by_part = Map<Text, List<Row>>()
  sorted = rows.sorted_by(row => row.from)
  for done, row in sorted {
    invariant every _, filed in by_part { are_in_order(filed) }
    invariant every _, filed in by_part { undo_nothing(filed) }
    invariant every _, filed in by_part {
      every each in filed { done > 0 and each.from <= sorted[done - 1].from }
    }

    if row.country is none and row.price is none {
      fail refused(name, "{row.part} has neither a country nor a price")
    }

    if row.price?.units == 0 { fail refused(name, "{row.part} has a price of zero") }
    edit earlier = by_part.get_or_insert(row.part, [])
    if earlier.last() is some(previous) { check_follows(name, previous, row) }
    earlier.push(row)
  }

  Option { name, by_part }
}

// After a cell that was given, an empty one could mean either "as before" or "as things stand".
fn check_follows(option: Str, previous: Row, row: Row) {
  if previous.from == row.from {
    fail refused(option, "{row.part} has two rows for {row.from}")
  }

  cell = if previous.country is not none and row.country is none {
    "country"
  } else if previous.price is not none and row.price is none {
    "price"
  } else {
    return
  }

  fail refused(option, "{row.part} needs a {cell} on {row.from}, since an earlier row gives one")
}

pub fn refused(option: Str, why: Str) -> Refusal { refusal("option {option}: {why}") }

// Of one part's rows, the latest that has begun.
pub fn in_force(rows: [Row], date: Date) -> read Row? {
  proved require are_in_order(rows)
  claim result == latest_begun(rows, date)

  rows.get(rows.partition_point(row => row.from <= date) - 1)
}

pub spec fn latest_begun(rows: [Row], date: Date) -> Row? {
  at = try rows.find_where(
    row => row.from <= date and every other in rows { other.from <= row.from or date < other.from }
  )
  rows[at]
}
