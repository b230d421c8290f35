// What `project` prints: where each model's year would end.
import ./content { Share }
import ./ledger { Ledger }
import ./options { Option }
import ./projection { Projection }
import ./standing { Remainder, standings_of }
import ./text { indented_table, money, percent }
import ./wording { model_heading, skipped_months_warning, why_no_forecast }
import ./year_end { YearEnd }

// Projects one model, or all that the year's rules name, as things stand and with each option.
pub fn describe(ledger: Ledger, year: Int, only_model: Text?, tried: [Option]) -> Text {
  standings = standings_of(ledger, year, only_model)
  projection.check_options(ledger.facts, standings_of(ledger, year, none), tried)
  projections = projection.by_model(ledger.facts, standings, tried)

  var sections = List<Text>()
  if skipped_months_warning(ledger.facts.months_in(year)) is some(warning) {
    sections.push(warning)
  }

  for standing in standings {
    sections.push(model_heading(standing, year))
    if standing.future() is :remaining(rest, _) {
      sections.append(projection_sections(projections[standing.model], rest, standing.threshold))
    } else {
      sections.push("  {why_no_forecast(standing)}\n")
    }
  }

  sections.join("\n")
}

fn projection_sections(found: Projection, rest: Remainder, threshold: Share) -> List<Text> {
  var sections: List<Text> = [
    "  Still to build: {rest.units.with_commas()} over {found.days} days, like those of {rest.basis.month}\n",
    year_end_table(found, threshold),
  ]
  if found.outcomes.any(each => not each.changes.is_empty()) { sections.push(status_table(found)) }
  sections
}

fn year_end_table(found: Projection, threshold: Share) -> Text {
  var rows: List<List<Text>> = [
    ["At the year's end", "Value", "Regional", "Share", "Room", "Result", "Meets if held until"],
    year_end_row("As things stand", found.as_things_stand, threshold, ""),
  ]
  for each in found.outcomes {
    held_until: Text = match each.held_until {
      some(date) => "{date}"
      none => if each.end.meets(threshold) { "" } else { "never" }
    }

    rows.push(year_end_row(each.option, each.end, threshold, held_until))
  }

  indented_table(rows, [:left, :right, :right, :right, :right, :left, :left])
}

fn year_end_row(name: Str, end: YearEnd, threshold: Share, held_until: Str) -> List<Text> {
  [
    name,
    money(end.value),
    money(end.regional),
    percent(end.share()),
    money(end.room(threshold)),
    if end.meets(threshold) { "meets" } else { "SHORT" },
    held_until,
  ]
}

fn status_table(found: Projection) -> Text {
  var rows: List<List<Text>> = [["Option", "Subassembly", "From", "Status"]]
  for each in found.outcomes {
    for change in each.changes {
      status = if change.is_originating { "originating" } else { "not originating" }
      rows.push([each.option, change.subassembly, "{change.from}", status])
    }
  }

  "  Subassemblies that change status:\n" + indented_table(rows, [:left, :left, :left, :left])
}
