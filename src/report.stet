// The year-to-date report, and the projection of the year's end.
import time { YearMonth }
import unicode
import ./content { Content, Share }
import ./gaps { Missing }
import ./journal { Entry }
import ./ledger { Ledger }
import ./options { Option }
import ./projection { Projection }
import ./risks { Risks }
import ./standing { Prospect, Remainder, Standing, total }
import ./text { money, percent }
import ./year_end { YearEnd }

// Reports on one model, or on all that the year's rules name, with at most `top` rows in each
// ranked table.
pub fn year_to_date(ledger: Ledger, year: Int, only_model: Text?, top: Int) -> Text {
  standings = standings_of(ledger, year, only_model)
  missing = gaps.missing_statements(ledger.facts, year)
  risks_by_model = risks.by_model(ledger.facts, bases_of_rooms(standings))

  var sections = List<Text>()
  if skipped_months(ledger.facts.months_in(year)) is some(warning) { sections.push(warning) }
  for standing in standings {
    model = standing.model
    sections.push(model_heading(standing, year))
    if not standing.months.is_empty() {
      sections.push(month_table(standing, ledger.journal.entries))
    }

    sections.push(text.page(position(standing).map(line => "  {line}")))
    if risks_by_model.get(model) is some(found) { sections.append(risk_tables(found, top)) }
    if standing.built() > 0 {
      sections.push(missing_table(missing.get(model) else [], total(standing.months), top))
    }
  }

  sections.join("\n")
}

// Projects one model, or all that the year's rules name, as things stand and with each option.
pub fn years_end(ledger: Ledger, year: Int, only_model: Text?, tried: [Option]) -> Text {
  standings = standings_of(ledger, year, only_model)
  projection.check_options(ledger.facts, standings_of(ledger, year, none), tried)
  projections = projection.by_model(ledger.facts, standings, tried)

  var sections = List<Text>()
  if skipped_months(ledger.facts.months_in(year)) is some(warning) { sections.push(warning) }
  for standing in standings {
    sections.push(model_heading(standing, year))
    if standing.future() is :remaining(rest, _) {
      sections.append(projected(projections[standing.model], rest, standing.threshold))
    } else {
      sections.push("  {why_no_forecast(standing)}\n")
    }
  }

  sections.join("\n")
}

fn standings_of(ledger: Ledger, year: Int, only_model: Text?) -> List<Standing> {
  all_models = ledger.facts.rules_for(year).models.keys().sorted().map(name => Text(name))
  models: List<Text> = if only_model is some(model) { [model] } else { all_models }
  models.map(model => Standing.new(ledger, year, model))
}

fn model_heading(standing: Standing, year: Int) -> Text {
  "{standing.model} in {year}, with a threshold of {percent(standing.threshold)}\n"
}

// The basis month of each model that has a sourcing room.
fn bases_of_rooms(standings: [Standing]) -> Map<Text, YearMonth> {
  var bases = Map<Text, YearMonth>()
  for each in standings {
    if each.future() is :remaining(rest, :open(_)) { bases[each.model] = rest.basis.month }
  }

  bases
}

fn skipped_months(loaded: [YearMonth]) -> Text? {
  latest = try loaded.last()
  skipped = YearMonth { ..latest, month: 1 }.through(latest).filter(month => not loaded.has(month))
  if skipped.is_empty() { return none }
  "Not loaded, so treated as still to come: {skipped.map(month => "{month}").join(", ")}\n"
}

fn month_table(standing: Standing, entries: [Entry]) -> Text {
  var rows: List<List<Text>> = [
    ["Month", "Built", "Value", "Regional", "Share", "Year to date", "Revised by"],
  ]
  for at, row in standing.months {
    rows.push([
      "{row.month}",
      row.figures.units.with_commas(),
      money(row.figures.value),
      money(row.figures.regional),
      share(row.figures.content()),
      share(total(standing.months[..at + 1])),
      journal.revisions(entries, row.month, standing.model).map(number => "#{number}").join(" "),
    ])
  }

  indented_table(rows, [:left, :right, :right, :right, :right, :right, :left])
}

fn position(standing: Standing) -> List<Text> {
  so_far = total(standing.months)
  if so_far.value == 0 { return [why_no_forecast(standing)] }

  verdict = if so_far.meets(standing.threshold) { "meets" } else { "is short of" }
  room = so_far.room(standing.threshold)
  var lines: List<Text> = [
    "Running share: {share(so_far)}, which {verdict} the threshold",
    if room >= 0 { "Room so far: {money(room)}" } else { "Shortfall so far: {money(-room)}" },
  ]

  if standing.future() is :remaining(rest, prospect) {
    lines.append(needs(rest, prospect))
  } else {
    lines.push(why_no_forecast(standing))
  }

  lines
}

fn why_no_forecast(standing: Standing) -> Text {
  if standing.built() == 0 { return "Nothing has been built." }
  match standing.future() {
    :year_is_complete => "All twelve months are loaded, so that's the year's result."
    :plan_is_used_up => "All {standing.planned_units.with_commas()} planned have been built. If more will be, raise planned_units in the rules."
    :nothing_built | :remaining(_, _) => panic("this model has been built, and has no forecast")
  }
}

fn needs(rest: Remainder, prospect: Prospect) -> List<Text> {
  to_build: Text = "Still to build: {rest.units.with_commas()}, worth {money(rest.value)} at the average for {rest.basis.month}"
  match prospect {
    :secured => [to_build, "Share needed from now on: none, even if all the rest is foreign"]
    :out_of_reach(cents_short) => [
      to_build,
      "Share needed from now on: OUT OF REACH, by {money(cents_short)} even if all the rest is regional",
    ]
    :open(target) => [
      to_build,
      "Share needed from now on: {percent(target.share)}",
      "Foreign value allowed from now on: {money(target.foreign_allowed)}",
      sourcing_room(target.room, rest.basis.month),
    ]
  }
}

fn sourcing_room(room: i128, basis: YearMonth) -> Text {
  if room >= 0 {
    "Sourcing room: {money(room)} a vehicle more can be foreign than in {basis}"
  } else {
    "Sourcing room: NONE; {money(-room)} a vehicle less has to be foreign than in {basis}"
  }
}

fn risk_tables(found: Risks, top: Int) -> List<Text> {
  var tables = List<Text>()
  if not found.margins.is_empty() { tables.push(margin_table(found, top)) }
  if not found.lapses.is_empty() { tables.push(lapse_table(found, top)) }
  tables
}

fn margin_table(found: Risks, top: Int) -> Text {
  var rows: List<List<Text>> = [["Subassembly", "Share", "Threshold", "Margin"]]
  for each in found.margins.first_items(top) {
    rows.push([each.subassembly, percent(each.share), percent(each.threshold), money(each.cents)])
  }

  title: Text = "Subassemblies nearest their thresholds on {found.last_built}"
  heading(title, rows.size - 1, found.margins.size)
    + indented_table(rows, [:left, :right, :right, :right])
}

fn lapse_table(found: Risks, top: Int) -> Text {
  var rows: List<List<Text>> = [["Supplier", "Part", "Foreign from", "Covered in {found.basis}"]]
  for each in found.lapses.first_items(top) {
    rows.push([each.supplier, each.part, "{each.foreign_from}", money(each.covered)])
  }

  heading("Parts that stop being regional", rows.size - 1, found.lapses.size)
    + indented_table(rows, [:left, :left, :left, :right])
}

fn missing_table(missing: [Missing], so_far: Content, top: Int) -> Text {
  if missing.is_empty() { return "  No statements are missing.\n" }

  var rows: List<List<Text>> = [
    ["Supplier", "Part", "From", "To", "Uncovered", "Gain", "Share with it"],
  ]
  for each in missing.first_items(top) {
    rows.push([
      each.supplier,
      each.part,
      "{each.gap.first}",
      "{each.gap.last}",
      money(each.gap.uncovered),
      money(each.gap.gain),
      share(Content { ..so_far, regional: so_far.regional + each.gap.gain }),
    ])
  }

  heading("Missing statements that matter most", rows.size - 1, missing.size)
    + indented_table(rows, [:left, :left, :left, :left, :right, :right, :right])
}

fn projected(found: Projection, rest: Remainder, threshold: Share) -> List<Text> {
  var sections: List<Text> = [
    "  Still to build: {rest.units.with_commas()} over {found.days} days, like those of {rest.basis.month}\n",
    year_end_table(found, threshold),
  ]
  if found.outcomes.any(each => not each.changes.is_empty()) { sections.push(status_table(found)) }
  sections
}

fn year_end_table(found: Projection, threshold: Share) -> Text {
  var rows: List<List<Text>> = [
    ["At the year's end", "Value", "Regional", "Share", "Room", "Result", "Meets if held until"],
    year_end_row("As things stand", found.as_things_stand, threshold, ""),
  ]
  for each in found.outcomes {
    held_until: Text = match each.held_until {
      some(date) => "{date}"
      none => if each.end.meets(threshold) { "" } else { "never" }
    }

    rows.push(year_end_row(each.option, each.end, threshold, held_until))
  }

  indented_table(rows, [:left, :right, :right, :right, :right, :left, :left])
}

fn year_end_row(name: Str, end: YearEnd, threshold: Share, held_until: Str) -> List<Text> {
  [
    name,
    money(end.value),
    money(end.regional),
    percent(end.share()),
    money(end.room(threshold)),
    if end.meets(threshold) { "meets" } else { "SHORT" },
    held_until,
  ]
}

fn status_table(found: Projection) -> Text {
  var rows: List<List<Text>> = [["Option", "Subassembly", "From", "Status"]]
  for each in found.outcomes {
    for change in each.changes {
      status = if change.is_originating { "originating" } else { "not originating" }
      rows.push([each.option, change.subassembly, "{change.from}", status])
    }
  }

  "  Subassemblies that change status:\n" + indented_table(rows, [:left, :left, :left, :left])
}

fn heading(title: Str, shown: Int, count: Int) -> Text {
  "  {title} ({shown} of {count.with_commas()}):\n"
}

fn share(content: Content) -> Text { content.share().map(percent) else "-" }

fn indented_table(rows: [List<Text>], alignments: [unicode.Align]) -> Text {
  text.page(unicode.format_table(rows, alignments).lines().map(line => "  {line.trim_end()}"))
}
