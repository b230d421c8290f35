// Compares the ledger with the slow model, over random loads, corrections, withdrawals and ends.
import json
import random { Rng }
import ./gaps
import ./generate {
  month_via_csv, random_date, random_month, random_rules, random_statements, years,
}
import ./history
import ./report
import ./standing
import ./model { World, bought, models, parts_in }

const now = Moment.epoch()

// The figures that the posting would have had if just these of the statements had been added.
fn figures_with(before: World, added: [Statement], ids: [Text], posting: Posting) -> Figures {
  var world = copy before
  world.statements.append(added.filter(each => ids.has(each.id)))
  world.figures(world.months[posting.month], posting.model)
}

// The statements that a revision names account for all of it, and wouldn't without any one of them.
fn expect_causes(before: World, added: [Statement], entry: Entry) {
  for posting in entry.postings {
    expect figures_with(before, added, posting.statements, posting) == posting.figures
    for id in posting.statements {
      others = posting.statements.filter(each => each != id)
      expect figures_with(before, added, others, posting) != posting.figures
    }
  }
}

fn take_step(edit rng: Rng, calendar: [YearMonth], edit world: World, edit ledger: Ledger) {
  match rng.below(11) {
    0 => {
      year = years[rng.below(2)]
      rules = random_rules(edit rng, year)
      ledger.set_rules(rules, "a ruling", now)
      world.rules[year] = rules
    }
    1 | 2 | 3 => {
      month = random_month(edit rng, calendar[rng.below(calendar.size)])
      loaded = month_via_csv(edit rng, month)
      if world.rules.has(month.month.year) {
        ledger.load_month(loaded, "a correction", now)
        world.months[month.month] = month
      } else {
        before = copy ledger
        expect ledger.load_month(loaded, none, now) fails input.Refusal { .. }
        expect ledger == before
      }
    }
    4 | 5 => if rng.choice(world.statements) is some(statement) {
      world.withdrawn.add(statement.id)
      ledger.withdraw(statement.id, "an audit", now)
    }
    6 | 7 => if rng.choice(world.statements) is some(statement) {
      last_day = random_date(edit rng, calendar)
      if not world.can_end(statement.id, last_day) {
        before = copy ledger
        expect ledger.end(statement.id, last_day, "a move", now) fails input.Refusal { .. }
        expect ledger == before
      } else {
        world.last_days[statement.id] = last_day
        ledger.end(statement.id, last_day, "a move", now)
      }
    }
    else => {
      added = random_statements(edit rng, calendar, world.statements)
      first = ledger.journal.entries.size
      ledger.add_statements(world.statements + added, now)
      for entry in ledger.journal.entries[first..] { expect_causes(world, added, entry) }
      world.statements.append(added)
    }
  }
}

// A step posts the figures that it changed, and no others.
fn expect_postings(earlier: [Entry], added: [Entry], world: World) {
  var changed = List<(YearMonth, Text, Figures)>()
  for month in world.months.keys().sorted() {
    for model in models {
      figures = world.figures(world.months[month], model)
      expect journal.reported(earlier + added, month, model) == figures
      if journal.reported(earlier, month, model) != figures {
        changed.push((month, model, figures))
      }
    }
  }

  expect added.flat_map(entry => entry.postings.map(each => (each.month, each.model, each.figures)))
    == changed
}

fn expect_same_gaps(world: World, ledger: Ledger, year: Int) {
  found = gaps.missing_statements(ledger.facts, year)
  for model in models {
    missing = found.get(model) else []
    expect missing.map(each => -each.gap.gain).is_sorted()
    for supplier in ["P", "Q"] {
      for part in bought {
        expect missing.first_where(each => each.supplier == supplier and each.part == part)?.gap
          == world.gap(year, model, supplier, part)
      }
    }
  }
}

// Getting a statement for just the dates that are listed has to close the gap, and bring its gain.
fn expect_gains_are_kept(ledger: Ledger, year: Int) {
  for model, missing in gaps.missing_statements(ledger.facts, year) {
    first = missing[0]
    var with_it = copy ledger
    with_it.add_statements(
      [
        Statement {
          id: "hoped",
          supplier: first.supplier,
          part: first.part,
          country: "US",
          from: first.gap.first,
          to: first.gap.last,
        },
      ],
      now,
    )
    expect regional_in(with_it, year, model) == regional_in(ledger, year, model) + first.gap.gain
    expect (gaps.missing_statements(with_it.facts, year).get(model)?.size else 0)
      == missing.size - 1
  }
}

fn regional_in(ledger: Ledger, year: Int, model: Str) -> Int {
  standing.total(standing.Standing.new(ledger, year, model).months).regional
}

// The history gives each revision with the cause from its own entry.
fn expect_causes_are_printed(entries: [Entry]) {
  var expected = List<Text>()
  for entry in entries {
    for posting in entry.postings {
      cause: Text = match entry.event {
        :month_loaded(_) => continue
        :rules_set(_) => panic("a year's first rules have no months to revise")
        :rules_revised(_, _) => "the revised rules"
        :month_corrected(_, _) => "the corrected files"
        :statement_withdrawn(id, _) => "the withdrawal of {id}"
        :statement_ended(id, last_day, _) => "the ending of {id} on {last_day}"
        :statements_added(_) if posting.statements.size == 1 => "statement {posting.statements[0]}"
        :statements_added(_) => "statements {posting.statements.join(", ")}"
      }

      expected.push("  {posting.month} {posting.model} is revised, because of {cause}")
    }
  }

  expect history.describe(entries).lines().filter(line => line.contains("is revised")).join("\n")
    == expected.join("\n")
}

fn expect_same_position(world: World, ledger: Ledger, year: Int) {
  for model in models {
    paragraphs = report.year_to_date(ledger, year, model, 1).split_text("\n\n").list()
    expected = world.position(year, model).map(line => "  {line}").join("\n")
    expect paragraphs
        .first_where(each => each.starts_with("  Running") or each.starts_with("  Nothing"))
        ?.trim_end()
      == expected
  }
}

// Everything that stands is given again, with its rows in another order.
fn expect_repeats_change_nothing(edit rng: Rng, world: World, ledger: Ledger) {
  var again = copy ledger
  for _, rules in world.rules { again.set_rules(rules, "again", now) }
  for _, month in world.months {
    again.load_month(month_via_csv(edit rng, month), "again", now)
  }

  again.add_statements(world.statements.reversed(), now)
  for id in world.withdrawn { again.withdraw(id, "again", now) }
  for id, last_day in world.last_days {
    if not world.withdrawn.has(id) { again.end(id, last_day, "again", now) }
  }

  expect again == ledger
}

test "figures, causes, missing statements and the outlook agree with the model" (seed: u32) {
  set_time_limit(120s)
  var rng = random.new(seed), world = World {}, ledger = Ledger.new(Journal.new())
  calendar = generate.random_calendar(edit rng)

  // Now and then a year's rules come late, and its months are refused until they do.
  for year in years {
    if rng.below(5) == 0 { continue }
    world.rules[year] = random_rules(edit rng, year)
    ledger.set_rules(world.rules[year], none, now)
  }

  for _ in 0..20 {
    first = ledger.journal.entries.size
    take_step(edit rng, calendar, edit world, edit ledger)
    expect_postings(ledger.journal.entries[..first], ledger.journal.entries[first..], world)
  }

  reopened = Ledger.new(json.decode_saved<Journal>(json.encode(ledger.journal)))
  expect reopened == ledger
  expect_causes_are_printed(reopened.journal.entries)
  expect_repeats_change_nothing(edit rng, world, reopened)
  for year, _ in world.rules {
    expect_same_gaps(world, reopened, year)
    expect_gains_are_kept(reopened, year)
    expect_same_position(world, reopened, year)
  }
}

// A ledger with the rules for this month, which may have been loaded already.
fn ready_for(edit rng: Rng, month: Evidence) -> Ledger {
  var ledger = Ledger.new(Journal.new())
  ledger.set_rules(random_rules(edit rng, month.month.year), none, now)
  if rng.below(2) == 0 { ledger.load_month(month_via_csv(edit rng, month), none, now) }
  ledger
}

// Why the month is refused, if it is.
fn refusal_of(edit rng: Rng, month: Evidence, edit ledger: Ledger) -> Text? {
  ledger.load_month(month_via_csv(edit rng, month), "a correction", now) catch e {
    return e.message
  }

  none
}

test "a month is refused just when some parts list contains itself, wherever that is" (seed: u32) {
  var rng = random.new(seed), month = random_month(edit rng, generate.random_calendar(edit rng)[0])
  var ledger = ready_for(edit rng, month)

  // No vehicle uses these lists, but they may use a vehicle's.
  spares: List<Text> = ["k", "l", "m", "n"]
  for parent in spares {
    for part in spares + ["a", "Car"] {
      if rng.below(6) == 0 {
        month.parts.push(evidence.PartUse { parent, part, quantity: 1 })
      }
    }
  }

  in_themselves = spares.filter(name => parts_in(month, name).has(name))
  if refusal_of(edit rng, month, edit ledger) is some(message) {
    expect in_themselves.any(name => message.starts_with("parts.csv: {name} contains itself"))
  } else {
    expect in_themselves.is_empty()
  }
}

test "a month is refused just when it gives a variant's name to two models" (seed: u32) {
  var rng = random.new(seed), month = random_month(edit rng, generate.random_calendar(edit rng)[0])
  var ledger = ready_for(edit rng, month)

  // Each of these has a list that's worth something, and the Car has z as a variant already.
  variants: List<Text> = ["z", "Car", "Van"]
  for day in 2..5 {
    month.production.push(evidence.Production {
      date: month.month.first_day().with_day(day),
      model: models[rng.below(2)],
      variant: variants[rng.below(3)],
      units: rng.below(2),
    })
  }

  shared = variants.filter(name => {
    models.all(model => month.production.any(row => row.variant == name and row.model == model))
  })

  if refusal_of(edit rng, month, edit ledger) is some(message) {
    expect shared.any(name => message.starts_with("production.csv: {name} is a variant of both"))
    expect models.all(model => message.cut_text("of both").1?.contains(model) == true)
  } else {
    expect shared.is_empty()
  }
}
