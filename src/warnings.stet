// Things in the analysts' files that are allowed, but are often mistakes that would go unseen.
import ./evidence { Evidence }
import ./rules { Rules }
import ./statements { Register, Statement }

// A misspelled parent takes its parts out of the vehicle, and a misspelled rule never applies.
pub fn about_month(month: Evidence, year_rules: Rules) -> List<Text> {
  parents = Set.of(month.parts.map(row => Text(row.parent)))
  used = Set.of(
    month.parts.map(row => Text(row.part)) + month.production.map(row => Text(row.vehicle()))
  )

  // A model that built nothing can keep its list. If it built only variants, they may have been
  // meant to include it.
  built = Set.of(month.production.filter(row => row.units > 0).map(row => Text(row.model)))
  unused = parents.keys().filter(name => {
    not used.has(name) and (built.has(name) or not year_rules.models.has(name))
  })

  unmatched =
    year_rules.subassemblies.keys().map(name => Text(name)).filter(name => not parents.has(name))
  naming("these parts lists aren't in any vehicle, so they aren't counted", unused)
    + naming("these subassemblies are in the rules, but have no parts list", unmatched)
}

// `register` already has the statements that were loaded.
pub fn about_statements(loaded: [Statement], register: Register) -> List<Text> {
  var withdrawn = List<Text>(), disagreements = List<Text>()
  for statement in loaded {
    if register.is_withdrawn(statement.id) {
      withdrawn.push(statement.id)
      continue
    }

    for other in register.standing(statement.supplier, statement.part) {
      if other.country != statement.country
          and other.from <= statement.to
          and statement.from <= other.to {
        ids = [Text(statement.id), Text(other.id)].sorted()
        disagreements.push("{ids[0]} and {ids[1]} for {statement.part}")
      }
    }
  }

  naming("these statements stay withdrawn", withdrawn)
    + naming("these statements name different countries for the same days", disagreements)
}

fn naming(problem: Str, names: [Text]) -> List<Text> {
  if names.is_empty() { return [] }
  ["Warning: {problem}: {Set.of(names).keys().sorted().join(", ")}"]
}
