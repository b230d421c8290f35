// What `report` prints: where each model stands in the year to date.
import time { YearMonth }
import ./content { Content }
import ./gaps { Missing }
import ./journal { Entry }
import ./ledger { Ledger }
import ./risks { Risks }
import ./standing { Prospect, Remainder, Standing, standings_of, total }
import ./text { indented_table, money, percent }
import ./wording { model_heading, skipped_months_warning, why_no_forecast }

// Reports on one model, or on all that the year's rules name, with at most `top` rows in each
// ranked table.
pub fn year_to_date(ledger: Ledger, year: Int, only_model: Text?, top: Int) -> Text {
  standings = standings_of(ledger, year, only_model)
  missing = gaps.missing_statements(ledger.facts, year)
  risks_by_model = risks.by_model(ledger.facts, bases_of_rooms(standings))

  var sections = List<Text>()
  if skipped_months_warning(ledger.facts.months_in(year)) is some(warning) {
    sections.push(warning)
  }

  for standing in standings {
    model = standing.model
    sections.push(model_heading(standing, year))
    if not standing.months.is_empty() {
      sections.push(month_table(standing, ledger.journal.entries))
    }

    sections.push(text.page(standing_lines(standing).map(line => "  {line}")))
    if risks_by_model.get(model) is some(found) { sections.append(risk_tables(found, top)) }
    if standing.built() > 0 {
      sections.push(missing_table(missing.get(model) else [], total(standing.months), top))
    }
  }

  sections.join("\n")
}

// The basis month of each model that has a sourcing room.
fn bases_of_rooms(standings: [Standing]) -> Map<Text, YearMonth> {
  var bases = Map<Text, YearMonth>()
  for each in standings {
    if each.future() is :remaining(rest, :open(_)) { bases[each.model] = rest.basis.month }
  }

  bases
}

fn month_table(standing: Standing, entries: [Entry]) -> Text {
  var rows: List<List<Text>> = [
    ["Month", "Built", "Value", "Regional", "Share", "Year to date", "Revised by"],
  ]
  for at, row in standing.months {
    rows.push([
      "{row.month}",
      row.figures.units.with_commas(),
      money(row.figures.value),
      money(row.figures.regional),
      share(row.figures.content()),
      share(total(standing.months[..at + 1])),
      journal.revisions(entries, row.month, standing.model).map(number => "#{number}").join(" "),
    ])
  }

  indented_table(rows, [:left, :right, :right, :right, :right, :right, :left])
}

fn standing_lines(standing: Standing) -> List<Text> {
  so_far = total(standing.months)
  if so_far.value == 0 { return [why_no_forecast(standing)] }

  verdict = if so_far.meets(standing.threshold) { "meets" } else { "is short of" }
  room = so_far.room(standing.threshold)
  var lines: List<Text> = [
    "Running share: {share(so_far)}, which {verdict} the threshold",
    if room >= 0 { "Room so far: {money(room)}" } else { "Shortfall so far: {money(-room)}" },
  ]

  if standing.future() is :remaining(rest, prospect) {
    lines.append(forecast_lines(rest, prospect))
  } else {
    lines.push(why_no_forecast(standing))
  }

  lines
}

fn forecast_lines(rest: Remainder, prospect: Prospect) -> List<Text> {
  to_build: Text = "Still to build: {rest.units.with_commas()}, worth {money(rest.value)} at the average for {rest.basis.month}"
  match prospect {
    :secured => [to_build, "Share needed from now on: none, even if all the rest is foreign"]
    :out_of_reach(cents_short) => [
      to_build,
      "Share needed from now on: OUT OF REACH, by {money(cents_short)} even if all the rest is regional",
    ]
    :open(target) => [
      to_build,
      "Share needed from now on: {percent(target.share)}",
      "Foreign value allowed from now on: {money(target.foreign_allowed)}",
      sourcing_room_line(target.room, rest.basis.month),
    ]
  }
}

fn sourcing_room_line(room: i128, basis: YearMonth) -> Text {
  if room >= 0 {
    "Sourcing room: {money(room)} a vehicle more can be foreign than in {basis}"
  } else {
    "Sourcing room: NONE; {money(-room)} a vehicle less has to be foreign than in {basis}"
  }
}

fn risk_tables(found: Risks, top: Int) -> List<Text> {
  var tables = List<Text>()
  if not found.margins.is_empty() { tables.push(margin_table(found, top)) }
  if not found.lapses.is_empty() { tables.push(lapse_table(found, top)) }
  tables
}

fn margin_table(found: Risks, top: Int) -> Text {
  var rows: List<List<Text>> = [["Subassembly", "Share", "Threshold", "Margin"]]
  for each in found.margins.first_items(top) {
    rows.push([each.subassembly, percent(each.share), percent(each.threshold), money(each.cents)])
  }

  title: Text = "Subassemblies nearest their thresholds on {found.last_built}"
  ranked_table_heading(title, rows.size - 1, found.margins.size)
    + indented_table(rows, [:left, :right, :right, :right])
}

fn lapse_table(found: Risks, top: Int) -> Text {
  var rows: List<List<Text>> = [["Supplier", "Part", "Foreign from", "Covered in {found.basis}"]]
  for each in found.lapses.first_items(top) {
    rows.push([each.supplier, each.part, "{each.foreign_from}", money(each.covered)])
  }

  ranked_table_heading("Parts that stop being regional", rows.size - 1, found.lapses.size)
    + indented_table(rows, [:left, :left, :left, :right])
}

fn missing_table(missing: [Missing], so_far: Content, top: Int) -> Text {
  if missing.is_empty() { return "  No statements are missing.\n" }

  var rows: List<List<Text>> = [
    ["Supplier", "Part", "From", "To", "Uncovered", "Gain", "Share with it"],
  ]
  for each in missing.first_items(top) {
    rows.push([
      each.supplier,
      each.part,
      "{each.gap.first}",
      "{each.gap.last}",
      money(each.gap.uncovered),
      money(each.gap.gain),
      share(Content { ..so_far, regional: so_far.regional + each.gap.gain }),
    ])
  }

  ranked_table_heading("Missing statements that matter most", rows.size - 1, missing.size)
    + indented_table(rows, [:left, :left, :left, :left, :right, :right, :right])
}

fn ranked_table_heading(title: Str, shown: Int, count: Int) -> Text {
  "  {title} ({shown} of {count.with_commas()}):\n"
}

fn share(content: Content) -> Text { content.share().map(percent) else "-" }
