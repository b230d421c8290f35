// What the ledger's claims mean, and the lemmas that prove them.
part of ledger

// `after` has what the event brought, and is otherwise as `before`.
spec fn is_applied(before: Facts, event: Event, after: Facts) -> Bool {
  (every year: Int {
    identical(after.rules.get(year), rules_in(event, year) else before.rules.get(year))
  })
    and (every month: YearMonth {
      identical(after.months.get(month), evidence_in(event, month) else before.months.get(month))
    })
    and (every each: Statement {
      after.register.holds(each) == (before.register.holds(each) or adds(event, each))
    })
    and (every id: Text {
      after.register.is_withdrawn(id) == (before.register.is_withdrawn(id) or withdraws(event, id))
    })
}

spec fn rules_in(event: Event, year: Int) -> Rules? {
  match event {
    :rules_set(rules) | :rules_revised(rules, _) if rules.year == year => rules
    else => none
  }
}

spec fn evidence_in(event: Event, month: YearMonth) -> Frozen<Evidence>? {
  match event {
    :month_loaded(loaded) | :month_corrected(loaded, _) if loaded.month == month => loaded
    else => none
  }
}

spec fn adds(event: Event, statement: Statement) -> Bool {
  event is :statements_added(added) and added.has(statement)
}

spec fn withdraws(event: Event, id: Str) -> Bool {
  event is :statement_withdrawn(withdrawn, _) and withdrawn == id
}

// What stands is each year's latest rules, each month's latest files, and every statement and
// withdrawal in the journal.
spec fn follows_from(facts: Facts, entries: [Entry]) -> Bool {
  (every year: Int {
    identical(facts.rules.get(year), latest_rules(entries, year))
  })
    and (every month: YearMonth {
      identical(facts.months.get(month), latest_evidence(entries, month))
    })
    and (every each: Statement {
      facts.register.holds(each) == entries.any(entry => adds(entry.event, each))
    })
    and (every id: Text {
      facts.register.is_withdrawn(id) == entries.any(entry => withdraws(entry.event, id))
    })
}

spec fn latest_rules(entries: [Entry], year: Int) -> Rules? {
  entry = entries.last() else return none
  rules_in(entry.event, year) else latest_rules(entries[..entries.size - 1], year)
}

spec fn latest_evidence(entries: [Entry], month: YearMonth) -> Frozen<Evidence>? {
  claim if result is some(loaded) { loaded.month == month }

  entry = entries.last() else return none
  evidence_in(entry.event, month) else latest_evidence(entries[..entries.size - 1], month)
}

proof fn follows_after(before: Facts, entries: [Entry], entry: Entry, after: Facts) {
  require follows_from(before, entries), is_applied(before, entry.event, after)
  claim follows_from(after, entries + [entry])
}
