// The year-to-date report.
import time { YearMonth }
import unicode
import ./content { Content }
import ./gaps { Missing }
import ./journal { Entry }
import ./ledger { Ledger }
import ./risks { Risks }
import ./standing { Prospect, Remainder, Standing, total }
import ./text { money, percent }

// Reports on one model, or on all that the year's rules name, with at most `top` rows in each
// ranked table.
pub fn year_to_date(ledger: Ledger, year: Int, only_model: Text?, top: Int) -> Text {
  all_models = ledger.facts.rules_for(year).models.keys().sorted().map(name => Text(name))
  models: List<Text> = if only_model is some(model) { [model] } else { all_models }

  missing = gaps.missing_statements(ledger.facts, year)
  standings = models.map(model => Standing.new(ledger, year, model))
  risks_by_model = risks.by_model(ledger.facts, bases_of_rooms(standings))

  var sections = List<Text>()
  if skipped_months(ledger.facts.months_in(year)) is some(warning) { sections.push(warning) }
  for standing in standings {
    model = standing.model
    sections.push("{model} in {year}, with a threshold of {percent(standing.threshold)}\n")
    if not standing.months.is_empty() {
      sections.push(month_table(standing, ledger.journal.entries))
    }

    sections.push(text.page(position(standing).map(line => "  {line}")))
    if risks_by_model.get(model) is some(found) { sections.append(risk_tables(found, top)) }
    if standing.built() > 0 {
      sections.push(missing_table(missing.get(model) else [], total(standing.months), top))
    }
  }

  sections.join("\n")
}

// The basis month of each model that has a sourcing room.
fn bases_of_rooms(standings: [Standing]) -> Map<Text, YearMonth> {
  var bases = Map<Text, YearMonth>()
  for each in standings {
    if each.future() is :remaining(rest, :open(_)) { bases[each.model] = rest.basis.month }
  }

  bases
}

fn skipped_months(loaded: [YearMonth]) -> Text? {
  latest = try loaded.last()
  skipped = YearMonth { ..latest, month: 1 }.through(latest).filter(month => not loaded.has(month))
  if skipped.is_empty() { return none }
  "Not loaded, so treated as still to come: {skipped.map(month => "{month}").join(", ")}\n"
}

fn month_table(standing: Standing, entries: [Entry]) -> Text {
  var rows: List<List<Text>> = [
    ["Month", "Built", "Value", "Regional", "Share", "Year to date", "Revised by"],
  ]
  for at, row in standing.months {
    rows.push([
      "{row.month}",
      row.figures.units.with_commas(),
      money(row.figures.value),
      money(row.figures.regional),
      share(row.figures.content()),
      share(total(standing.months[..at + 1])),
      journal.revisions(entries, row.month, standing.model).map(number => "#{number}").join(" "),
    ])
  }

  indented_table(rows, [:left, :right, :right, :right, :right, :right, :left])
}

fn position(standing: Standing) -> List<Text> {
  so_far = total(standing.months)
  if so_far.value == 0 { return ["Nothing has been built."] }

  verdict = if so_far.meets(standing.threshold) { "meets" } else { "is short of" }
  room = so_far.room(standing.threshold)
  var lines: List<Text> = [
    "Running share: {share(so_far)}, which {verdict} the threshold",
    if room >= 0 { "Room so far: {money(room)}" } else { "Shortfall so far: {money(-room)}" },
  ]

  match standing.future() {
    :nothing_built => panic("only vehicles that were built have a value")
    :year_is_complete => lines.push("All twelve months are loaded, so that's the year's result.")
    :plan_is_used_up => lines.push(
      "All {standing.planned_units.with_commas()} planned have been built. If more will be, raise planned_units in the rules."
    )
    :remaining(rest, prospect) => lines.append(needs(rest, prospect))
  }

  lines
}

fn needs(rest: Remainder, prospect: Prospect) -> List<Text> {
  to_build: Text = "Still to build: {rest.units.with_commas()}, worth {money(rest.value)} at the average for {rest.basis.month}"
  match prospect {
    :secured => [to_build, "Share needed from now on: none, even if all the rest is foreign"]
    :out_of_reach(cents_short) => [
      to_build,
      "Share needed from now on: OUT OF REACH, by {money(cents_short)} even if all the rest is regional",
    ]
    :open(target) => [
      to_build,
      "Share needed from now on: {percent(target.share)}",
      "Foreign value allowed from now on: {money(target.foreign_allowed)}",
      sourcing_room(target.room, rest.basis.month),
    ]
  }
}

fn sourcing_room(room: i128, basis: YearMonth) -> Text {
  if room >= 0 {
    "Sourcing room: {money(room)} a vehicle more can be foreign than in {basis}"
  } else {
    "Sourcing room: NONE; {money(-room)} a vehicle less has to be foreign than in {basis}"
  }
}

fn risk_tables(found: Risks, top: Int) -> List<Text> {
  var tables = List<Text>()
  if not found.margins.is_empty() { tables.push(margin_table(found, top)) }
  if not found.lapses.is_empty() { tables.push(lapse_table(found, top)) }
  tables
}

fn margin_table(found: Risks, top: Int) -> Text {
  var rows: List<List<Text>> = [["Subassembly", "Share", "Threshold", "Margin"]]
  for each in found.margins.first_items(top) {
    rows.push([each.subassembly, percent(each.share), percent(each.threshold), money(each.cents)])
  }

  title: Text = "Subassemblies nearest their thresholds on {found.last_built}"
  heading(title, rows.size - 1, found.margins.size)
    + indented_table(rows, [:left, :right, :right, :right])
}

fn lapse_table(found: Risks, top: Int) -> Text {
  var rows: List<List<Text>> = [["Supplier", "Part", "Foreign from", "Covered in {found.basis}"]]
  for each in found.lapses.first_items(top) {
    rows.push([each.supplier, each.part, "{each.foreign_from}", money(each.covered)])
  }

  heading("Parts that stop being regional", rows.size - 1, found.lapses.size)
    + indented_table(rows, [:left, :left, :left, :right])
}

fn missing_table(missing: [Missing], so_far: Content, top: Int) -> Text {
  if missing.is_empty() { return "  No statements are missing.\n" }

  var rows: List<List<Text>> = [
    ["Supplier", "Part", "From", "To", "Uncovered", "Gain", "Share with it"],
  ]
  for each in missing.first_items(top) {
    rows.push([
      each.supplier,
      each.part,
      "{each.gap.first}",
      "{each.gap.last}",
      money(each.gap.uncovered),
      money(each.gap.gain),
      share(Content { ..so_far, regional: so_far.regional + each.gap.gain }),
    ])
  }

  heading("Missing statements that matter most", rows.size - 1, missing.size)
    + indented_table(rows, [:left, :left, :left, :left, :right, :right, :right])
}

fn heading(title: Str, shown: Int, count: Int) -> Text {
  "  {title} ({shown} of {count.with_commas()}):\n"
}

fn share(content: Content) -> Text { content.share().map(percent) else "-" }

fn indented_table(rows: [List<Text>], alignments: [unicode.Align]) -> Text {
  text.page(unicode.format_table(rows, alignments).lines().map(line => "  {line.trim_end()}"))
}
