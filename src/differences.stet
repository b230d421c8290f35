// Says what a correction changed, so that its cause doesn't rest on the analyst's word alone.
import ./evidence { Evidence }
import ./input { Label }
import ./rules { Rules }
import ./text

// A line for each file that differs, with the names of its rows that do.
pub fn between_evidence(was: Evidence, now: Evidence) -> List<Text> {
  changed("production", was.production, now.production, row => "{row.vehicle()} on {row.date}")
    + changed("parts list", was.parts, now.parts, row => "{row.part} in {row.parent}")
    + changed("price or supplier", was.prices, now.prices, row => Text(row.part))
}

fn changed<T: Key + Copy + Owned>(
  what: Str,
  was: [T],
  now: [T],
  name: fn(T) -> Text,
) -> List<Text> {
  old_rows = Set.of(was)
  new_rows = Set.of(now)
  rows = old_rows.difference(new_rows).keys() + new_rows.difference(old_rows).keys()
  if rows.is_empty() { return [] }
  ["changed {what}: {Set.of(rows.map(name)).keys().sorted().join(", ")}"]
}

pub fn between_rules(was: Rules, now: Rules) -> List<Text> {
  var lines = List<Text>()
  if was.region != now.region {
    lines.push("the region was {was.region.join(" ")}, and is now {now.region.join(" ")}")
  }

  lines
    + changed_rules(
      was.models,
      now.models,
      rule => "{rule.threshold}% with {rule.planned_units.with_commas()} planned",
    )
    + changed_rules(was.subassemblies, now.subassemblies, rule => {
      if rule.roll_down { "{rule.threshold}% with roll-down" } else { "{rule.threshold}%" }
    })
}

fn changed_rules<T: Equal + Copy>(
  was: Map<Label, T>,
  now: Map<Label, T>,
  show: fn(T) -> Text,
) -> List<Text> {
  text.keys_in_either(was, now).filter(name => was.get(name) != now.get(name)).map(name => {
    before = was.get(name).map(show) else "none"
    after = now.get(name).map(show) else "none"
    "the rule for {name} was {before}, and is now {after}"
  })
}
