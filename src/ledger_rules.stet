// What the ledger's claims mean, and the lemmas that prove them.
part of ledger

// `after` has what the event brought, and is otherwise as `before`.
spec fn is_applied(before: Facts, event: Event, after: Facts) -> Bool {
  (every year: Int {
    identical(after.rules.get(year), rules_in(event, year) else before.rules.get(year))
  })
    and (every month: YearMonth {
      identical(after.months.get(month), evidence_in(event, month) else before.months.get(month))
    })
    and (every each: Statement {
      after.register.holds(each) == (before.register.holds(each) or adds(event, each))
    })
    and (every id: Text {
      after.register.is_withdrawn(id) == (before.register.is_withdrawn(id) or withdraws(event, id))
    })
    and (every id: Text {
      after.register.last_day(id) == (last_day_in(event, id) else before.register.last_day(id))
    })
}

spec fn rules_in(event: Event, year: Int) -> Rules? {
  match event {
    :rules_set(rules) | :rules_revised(rules, _) if rules.year == year => rules
    else => none
  }
}

spec fn evidence_in(event: Event, month: YearMonth) -> Frozen<Evidence>? {
  match event {
    :month_loaded(loaded) | :month_corrected(loaded, _) if loaded.month == month => loaded
    else => none
  }
}

spec fn adds(event: Event, statement: Statement) -> Bool {
  event is :statements_added(added) and added.has(statement)
}

spec fn withdraws(event: Event, id: Str) -> Bool {
  event is :statement_withdrawn(withdrawn, _) and withdrawn == id
}

spec fn last_day_in(event: Event, id: Str) -> Date? {
  match event {
    :statement_ended(ended, last_day, _) if ended == id => last_day
    else => none
  }
}

// The event in the new entry, if there's just one.
spec fn added_event(before: Journal, after: Journal) -> Event? {
  if after.entries.size != before.entries.size + 1 { return none }
  after.entries[before.entries.size].event
}

// What stands is each year's latest rules, each month's latest files, every statement and
// withdrawal in the journal, and each statement's latest end.
spec fn follows_from(facts: Facts, entries: [Entry]) -> Bool {
  (every year: Int {
    identical(facts.rules.get(year), latest_rules(entries, year))
  })
    and (every month: YearMonth {
      identical(facts.months.get(month), latest_evidence(entries, month))
    })
    and (every each: Statement {
      facts.register.holds(each) == entries.any(entry => adds(entry.event, each))
    })
    and (every id: Text {
      facts.register.is_withdrawn(id) == entries.any(entry => withdraws(entry.event, id))
    })
    and (every id: Text { facts.register.last_day(id) == latest_last_day(entries, id) })
}

spec fn latest_rules(entries: [Entry], year: Int) -> Rules? {
  entry = entries.last() else return none
  rules_in(entry.event, year) else latest_rules(entries[..entries.size - 1], year)
}

spec fn latest_evidence(entries: [Entry], month: YearMonth) -> Frozen<Evidence>? {
  claim if result is some(loaded) { loaded.month == month }

  entry = entries.last() else return none
  evidence_in(entry.event, month) else latest_evidence(entries[..entries.size - 1], month)
}

spec fn latest_last_day(entries: [Entry], id: Str) -> Date? {
  entry = entries.last() else return none
  last_day_in(entry.event, id) else latest_last_day(entries[..entries.size - 1], id)
}

// The units, value and foreign value that were last posted for each loaded month are those that its
// evidence gives.
pub spec fn agrees(entries: [Entry], facts: Facts) -> Bool {
  every month, _ in facts.months { is_settled(entries, [], facts, month) }
}

// The same for one month, once these postings have been made too.
spec fn is_settled(entries: [Entry], postings: [Posting], facts: Facts, month: YearMonth) -> Bool {
  worked = worked_out(facts.months.get(month), facts.rules.get(month.year)) else return false
  every model: Text {
    totals_of(journal.after_posting(entries, postings, month, model))
      == worked.totals(facts.register, model)
  }
}

// The figures of a month that was loaded have changed only if the one new entry is a revision.
spec fn only_revised(before: [Entry], facts: Facts, after: [Entry]) -> Bool {
  is_revision = after.size == before.size + 1
    and after[before.size].event is not (:rules_set(_) | :month_loaded(_))
  is_revision or every month, _ in facts.months {
    every model: Text {
      identical(journal.last_posted(after, month, model), journal.last_posted(before, month, model))
    }
  }
}

// This is ordinary code, so that to a proof it's none if `Month.new` doesn't return.
fn worked_out(loaded: read Frozen<Evidence>?, rules: read Rules?) -> Month? {
  Month.new(try loaded, try rules) catch _ { none }
}

proof fn agrees_after(before: Facts, entries: [Entry], entry: Entry, after: Facts) {
  require follows_from(before, entries),
    agrees(entries, before),
    is_applied(before, entry.event, after)
  require every posting in entry.postings { touches(entry.event, posting.month) }
  require every month, _ in after.months {
    if touches(entry.event, month) { is_settled(entries, entry.postings, after, month) }
  }

  claim agrees(entries + [entry], after)

  prove every month, _ in after.months { is_settled(entries, entry.postings, after, month) } by {
    if not touches(entry.event, month) {
      untouched_stays_settled(before, entries, entry, after, month)
    }
  }
}

// So `touches` never passes over a month that needs reworking.
proof fn untouched_stays_settled(
  before: Facts,
  entries: [Entry],
  entry: Entry,
  after: Facts,
  month: YearMonth,
) {
  require follows_from(before, entries),
    agrees(entries, before),
    is_applied(before, entry.event, after)
  require after.months.has(month), not touches(entry.event, month)
  require every posting in entry.postings { posting.month != month }
  claim is_settled(entries, entry.postings, after, month)

  prove identical(after.months.get(month), before.months.get(month))

  if worked_out(before.months.get(month), before.rules.get(month.year)) is some(worked) {
    // A statement whose dates miss the month misses each of its days.
    prove every each: Statement {
      if adds(entry.event, each) {
        every day in worked.days { not (each.from <= day.date <= each.to) }
      }
    }

    prove every model: Text {
      worked.totals(before.register, model) == worked.totals(after.register, model)
    } by {
      other_statements_are_ignored(worked, before.register, after.register, model)
    }
  }
}

// Only the journal is saved, so this carries the agreement from one command to the next.
pub proof fn reopening_keeps_agreement(saved: Ledger, reopened: Ledger) {
  require identical(saved.journal.entries, reopened.journal.entries)
  require agrees(saved.journal.entries, saved.facts)
  claim agrees(reopened.journal.entries, reopened.facts)

  prove every month, _ in reopened.facts.months {
    is_settled(saved.journal.entries, [], reopened.facts, month)
  } by {
    if worked_out(saved.facts.months.get(month), saved.facts.rules.get(month.year))
        is some(worked) {
      prove every model: Text {
        worked.totals(saved.facts.register, model) == worked.totals(reopened.facts.register, model)
      } by {
        other_statements_are_ignored(worked, saved.facts.register, reopened.facts.register, model)
      }
    }
  }
}
