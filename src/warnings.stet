// Things in the analysts' files that are allowed, but are often mistakes that would go unseen.
import graph
import time { Date }
import ./evidence { Evidence, PartUse, Production }
import ./rules { Rules }
import ./statements { Register, Statement }

// The price list may be the whole company's, so its warning names only this many.
const max_prices_named = 10

// A misspelled parent takes its parts out of the vehicle, and a misspelled rule never applies.
pub fn about_month(month: Evidence, year_rules: Rules) -> List<Text> {
  lists = month.parts_lists()
  used = Set.of(
    month.parts.map(row => Text(row.part)) + month.production.map(row => Text(row.vehicle()))
  )

  // A model that built nothing can keep its list.
  unused = lists.keys().filter(name => not used.has(name) and not year_rules.models.has(name))
    + models_left_out(month.production, lists)
  unmatched =
    year_rules.subassemblies.keys().map(name => Text(name)).filter(name => not lists.has(name))
  naming("these parts lists aren't in any vehicle, so they aren't counted", unused)
    + naming("these subassemblies are in the rules, but have no parts list", unmatched)
    + about_prices(month, year_rules)
}

// The models that built only variants, and whose own lists are in nothing that was built. The
// variants may have been meant to include them.
fn models_left_out(production: [Production], lists: Map<Text, List<PartUse>>) -> List<Text> {
  built = production.filter(row => row.units > 0)
  counted = graph.reachable(built.map(row => Text(row.vehicle())), name => {
    (lists.get(name) else []).map(row => Text(row.part))
  })

  with_own_row = Set.of(production.filter(row => row.variant is none).map(row => Text(row.model)))
  built.map(row => Text(row.model)).filter(model => {
    lists.has(model) and not counted.has(model) and not with_own_row.has(model)
  })
}

// A part that has dropped out of the parts lists counts as the carmaker's own work.
fn about_prices(month: Evidence, year_rules: Rules) -> List<Text> {
  var known = Set<Text>()
  for row in month.parts {
    known.add(row.parent)
    known.add(row.part)
  }

  for row in month.production {
    if row.variant is some(variant) { known.add(variant) }
  }

  unlisted = month.prices
    .filter(row => not known.has(row.part) and not year_rules.models.has(row.part))
    .sorted_by(row => (-row.price.units, row.part[..]))
  if unlisted.is_empty() { return [] }

  names = unlisted.first_items(max_prices_named).map(row => Text(row.part))
  more = unlisted.size - names.size
  rest: Text = if more > 0 { " and {more.with_commas()} more" } else { "" }
  ["Warning: these are priced, but in no parts list: {names.join(", ")}{rest}"]
}

// `register` already has the statements that were loaded.
pub fn about_statements(loaded: [Statement], register: Register) -> List<Text> {
  withdrawn = loaded.filter(each => register.is_withdrawn(each.id)).map(each => Text(each.id))
  live = loaded.filter_map(each => register.as_it_stands(each))

  var disagreements = List<Text>()
  for (supplier, part), given in live.group_by(each => (each.supplier, each.part)) {
    standing = register.standing(supplier, part)
    ids = disputed(given, standing).union(disputed(standing, given)).keys().sorted()
    if not ids.is_empty() { disagreements.push("{ids.join(" and ")} for {part}") }
  }

  naming("these statements stay withdrawn", withdrawn)
    + naming("these statements name different countries for the same days", disagreements)
}

// A part may not be regional until `last_day`, if it ends sooner or another statement overrules it.
// `register` already has the end.
pub fn about_end(id: Str, last_day: Date, register: Register) -> List<Text> {
  rows = register.rows_of(id)
  sooner = rows.filter(each => each.to < last_day).map(each => Text(each.part))
  naming("a statement can't be lengthened, so {id} still ends sooner for these parts", sooner)
    + about_statements(rows, register)
}

// The ids of the `given` statements that share a day with one of `others` from another country.
// A part may have thousands, so they aren't compared in pairs.
fn disputed(given: [Statement], others: [Statement]) -> Set<Text> {
  var ids = Set<Text>()
  for country, rivals in others.group_by(each => each.country) {
    spans = spans_of(rivals)
    for statement in given {
      begun = spans.partition_point(span => span.from <= statement.to)
      if statement.country != country and begun > 0 and statement.from <= spans[begun - 1].to {
        ids.add(statement.id)
      }
    }
  }

  ids
}

data Span { from: Date, to: Date }

// The days that these statements cover, as spans that are in order and don't overlap.
fn spans_of(given: [Statement]) -> List<Span> {
  var spans = List<Span>()
  for span in given
      .map(each => Span { from: each.from, to: each.to })
      .sorted_by(each => each.from) {
    if edit spans.last() is some(last) and span.from <= last.to {
      last.to = max(last.to, span.to)
    } else {
      spans.push(span)
    }
  }

  spans
}

fn naming(problem: Str, names: [Text]) -> List<Text> {
  if names.is_empty() { return [] }
  ["Warning: {problem}: {Set.of(names).keys().sorted().join(", ")}"]
}
