// The changes that an analyst can make. Each goes through `record`, which works out its figures.
import time { Date, YearMonth }
import ./causes
import ./evidence { Evidence }
import ./figures { Figures }
import ./input { Label, refusal }
import ./intake
import ./journal { Entry, Event, Journal, Posting }
import ./month { Month, other_statements_are_ignored, totals_of }
import ./rules { Rules }
import ./statements { Register, Statement }

part ledger_rules

// The evidence that stands now. It isn't saved, since the journal's events give it.
pub data Facts {
  rules: Map<Int, Rules> = Map(),
  months: Map<YearMonth, Frozen<Evidence>> = Map(),
  register: Register = Register.new(),
}

fn Facts.apply(edit self, event: Event) {
  claim if succeeds { is_applied(old self, event, self) }

  match event {
    :rules_set(rules) | :rules_revised(rules, _) => @rules[rules.year] = rules
    :month_loaded(loaded) | :month_corrected(loaded, _) => @months[loaded.month] = loaded
    :statements_added(added) => add_all(edit @register, added)
    :statement_withdrawn(id, _) => @register.withdraw(id)
    :statement_ended(id, last_day, _) => @register.end(id, last_day)
  }
}

fn add_all(edit register: Register, added: [Statement]) {
  claim if succeeds {
    every each: Statement {
      register.holds(each) == ((old register).holds(each) or added.has(each))
    }
  }

  claim every id: Text { register.is_withdrawn(id) == (old register).is_withdrawn(id) }
  claim every id: Text { register.last_day(id) == (old register).last_day(id) }

  for statement in added { _ = register.add(statement) }
}

pub fn Facts.rules_for(self, year: Int) -> read Rules {
  @rules.get(year)
    else fail refusal("there are no rules for {year}; add them with `regional rules`")
}

pub fn Facts.months_in(self, year: Int) -> List<YearMonth> {
  claim every month: YearMonth {
    result.has(month) == (@months.has(month) and month.year == year)
  }

  claim every later in 0..result.size, earlier in 0..later { result[earlier] < result[later] }

  @months.keys().filter(month => month.year == year).sorted()
}

// A day of the year that's in none of its loaded months.
pub spec fn Facts.is_to_come(self, date: Date, year: Int) -> Bool {
  date.year == year
    and every loaded, _ in @months { loaded.year != year or loaded.month != date.month }
}

pub fn Facts.days_to_come(self, year: time.Year) -> List<Date> {
  claim every date: Date { result.has(date) == @is_to_come(date, year) }
  claim every later in 0..result.size, earlier in 0..later { result[earlier] < result[later] }

  whole_year = Date { year, month: 1, day: 1 }.through(Date { year, month: 12, day: 31 })
  whole_year.filter(date => not @months.has(date.year_month()))
}

// Next year's rules may be set early, so this goes by the months if there are any.
pub fn Facts.latest_year(self) -> Int {
  @months.keys().max()?.year else @rules.keys().max() else fail refusal("the ledger has no rules")
}

pub fn Facts.evidence(self, month: YearMonth) -> Frozen<Evidence> {
  @months.get(month) else panic("only a loaded month is asked for")
}

pub fn Facts.month(self, month: YearMonth) -> Month {
  Month.new(@evidence(month), @rules_for(month.year))
}

// Whether the event could change the month's figures.
fn touches(event: Event, month: YearMonth) -> Bool {
  match event {
    :rules_set(rules) | :rules_revised(rules, _) => rules.year == month.year
    :month_loaded(loaded) | :month_corrected(loaded, _) => loaded.month == month
    :statements_added(added) =>
      added.any(each => each.from.year_month() <= month <= each.to.year_month())
    :statement_withdrawn(_, _) => true
    // Months before the new last day can change too, if it replaces an earlier one.
    :statement_ended(_, _, _) => true
  }
}

pub type Ledger { pub readonly journal: Journal, pub readonly facts: Facts }
  claim follows_from(@facts, @journal.entries)

  // No change loses an entry, or alters one.
  claim every method {
    identical(@journal.entries.first_items((old @journal).entries.size), (old @journal).entries)
  }

  // An empty ledger agrees with its evidence, and no change can end that.
  claim every method {
    if agrees((old @journal).entries, old @facts) { agrees(@journal.entries, @facts) }
  }

  claim every method {
    if agrees((old @journal).entries, old @facts) {
      only_revised((old @journal).entries, old @facts, @journal.entries)
    }
  }

pub fn Ledger.new(take journal: Journal) -> Ledger {
  claim if succeeds { identical(result.journal, old journal) }
  claim if succeeds and (old journal).entries.is_empty() {
    agrees(result.journal.entries, result.facts)
  }

  var facts = Facts {}
  for done, entry in journal.entries {
    invariant follows_from(facts, journal.entries[..done])

    facts.apply(entry.event)
  }

  Ledger { journal, facts }
}

pub fn Ledger.set_rules(edit self, take rules: Rules, reason: Label?, now: Moment) {
  claim if succeeds {
    @facts.rules.get(old rules.year) is some(stands) and stands == old rules
  }

  claim if fails or (old @facts).rules.get(old rules.year) is some(stood) and stood == old rules {
    identical(self, old self)
  }

  claim identical(self, old self) or match added_event(old @journal, @journal) {
    some(:rules_set(saved)) =>
      identical(saved, old rules) and not (old @facts).rules.has(saved.year)
    some(:rules_revised(saved, why)) => identical(saved, old rules) and reason == why
    else => false
  }

  on_file = @facts.rules.get(rules.year) else return @record(:rules_set(rules), now)
  if on_file == rules { return }
  why = reason
    else fail refusal("{rules.year} already has other rules; to revise them, give a --reason")
  @record(:rules_revised(rules, why), now)
}

pub fn Ledger.load_month(edit self, loaded: Frozen<Evidence>, reason: Label?, now: Moment) {
  claim if succeeds { @facts.months.get(loaded.month) == loaded }
  claim if fails or (old @facts).months.get(loaded.month) == loaded { identical(self, old self) }

  claim identical(self, old self) or match added_event(old @journal, @journal) {
    some(:month_loaded(saved)) =>
      identical(saved, loaded) and not (old @facts).months.has(saved.month)
    some(:month_corrected(saved, why)) => identical(saved, loaded) and reason == why
    else => false
  }

  intake.check(loaded)

  on_file = @facts.months.get(loaded.month) else return @record(:month_loaded(loaded), now)
  if on_file == loaded { return }
  why = reason else fail refusal(
    "{loaded.month} was reported from other files; to correct it, give a --reason"
  )
  @record(:month_corrected(loaded, why), now)
}

// Records just those that aren't on file yet.
pub fn Ledger.add_statements(edit self, statements: [Statement], now: Moment) {
  claim if succeeds {
    every each: Statement {
      @facts.register.holds(each) == ((old @facts).register.holds(each) or statements.has(each))
    }
  }

  claim if fails or every each in statements { (old @facts).register.holds(each) } {
    identical(self, old self)
  }

  claim identical(self, old self)
    or added_event(old @journal, @journal) is some(:statements_added(saved))
      and every each: Statement {
        saved.has(each) == (statements.has(each) and not (old @facts).register.holds(each))
      }

  var register = copy @facts.register, added = List<Statement>()
  for done, statement in statements {
    invariant every each: Statement {
      register.holds(each) == (@facts.register.holds(each) or statements[..done].has(each))
    }

    invariant every each: Statement {
      added.has(each) == (not @facts.register.holds(each) and statements[..done].has(each))
    }

    if register.add(statement) { added.push(statement) }
  }

  if not added.is_empty() { @record(:statements_added(added), now) }
}

pub fn Ledger.withdraw(edit self, id: Str, reason: Label, now: Moment) {
  claim if succeeds { @facts.register.is_withdrawn(id) }
  claim if fails or (old @facts).register.is_withdrawn(id) { identical(self, old self) }
  claim identical(self, old self)
    or added_event(old @journal, @journal) is some(:statement_withdrawn(saved, why))
      and saved == id
      and why == reason

  if not @facts.register.has(id) { fail refusal("there's no statement {id}") }
  if not @facts.register.is_withdrawn(id) { @record(:statement_withdrawn(id, reason), now) }
}

pub fn Ledger.end(edit self, id: Str, last_day: Date, reason: Label, now: Moment) {
  claim if succeeds { @facts.register.last_day(id) == last_day }

  // The day is one that the supplier's own dates reach, for at least one part.
  claim if succeeds {
    any each: Statement {
      (old @facts).register.holds(each) and each.id == id and last_day <= each.to
    }
  }

  claim if not (old @facts).register.has(id) or (old @facts).register.is_withdrawn(id) { fails }
  claim if fails or (old @facts).register.last_day(id) == last_day { identical(self, old self) }
  claim identical(self, old self)
    or added_event(old @journal, @journal) is some(:statement_ended(saved, day, why))
      and saved == id
      and day == last_day
      and why == reason

  if not @facts.register.has(id) { fail refusal("there's no statement {id}") }
  if @facts.register.is_withdrawn(id) { fail refusal("statement {id} has been withdrawn") }

  latest = @facts.register.rows_of(id).map(each => each.to).max()
    else panic("a statement that's on file has a part")
  if last_day > latest {
    fail refusal(
      "statement {id} covers no part after {latest}, and can't be lengthened; add a new one"
    )
  }

  if @facts.register.last_day(id) != last_day {
    @record(:statement_ended(id, last_day, reason), now)
  }
}

fn Ledger.record(edit self, take event: Event, now: Moment) {
  proved require if event is :rules_set(rules) { not @facts.rules.has(rules.year) }
  proved require if event is :month_loaded(loaded) { not @facts.months.has(loaded.month) }
  proved require if event is :month_loaded(loaded) | :month_corrected(loaded, _) {
    intake.has_no_circle(loaded.parts) and intake.has_no_shared_variant(loaded.production)
  }

  claim if succeeds { is_applied(old @facts, old event, @facts) } else { identical(self, old self) }
  claim if succeeds {
    identical(added_event(old @journal, @journal), some(old event))
  }

  var facts = copy @facts
  facts.apply(event)

  postings = @rework_all(facts, event)
  entry = Entry { at: now, event, postings }
  prove if agrees(@journal.entries, @facts) { agrees(@journal.entries + [entry], facts) } by {
    agrees_after(@facts, @journal.entries, entry, facts)
  }

  @journal.append(entry)
  @facts = facts
}

fn Ledger.rework_all(self, facts: Facts, event: Event) -> List<Posting> {
  claim if succeeds {
    every posting in result {
      facts.months.has(posting.month) and touches(event, posting.month)
    }
  }

  claim if succeeds {
    every month, _ in facts.months {
      if touches(event, month) { is_settled(@journal.entries, result, facts, month) }
    }
  }

  var postings = List<Posting>()
  months = facts.months.keys().sorted()
  for done, month in months {
    invariant every posting in postings {
      months[..done].has(posting.month) and touches(event, posting.month)
    }

    invariant every earlier in months[..done] {
      if touches(event, earlier) { is_settled(@journal.entries, postings, facts, earlier) }
    }

    if touches(event, month) { postings.append(@rework(month, facts, event)) }
  }

  postings
}

// Posts the figures that these facts give, for each model where they aren't those reported.
fn Ledger.rework(self, month: YearMonth, facts: Facts, event: Event) -> List<Posting> {
  claim if succeeds {
    every posting in result { posting.month == month }
  }

  claim if succeeds { is_settled(@journal.entries, result, facts, month) }

  worked = facts.month(month)
  postings = journal.changes(@journal.entries, month, worked.figures(facts.register))
  if event is not :statements_added(_) or postings.is_empty() { return postings }
  with_causes(postings, worked, @facts.register, facts.register)
}

fn with_causes(
  take postings: List<Posting>,
  month: Month,
  before: Register,
  after: Register,
) -> List<Posting> {
  claim result.size == old postings.size
  claim every at, posting in result {
    identical(posting, Posting { ..(old postings)[at], statements: posting.statements })
  }

  for at, ids in causes.by_model(month, before, after, postings.map(posting => posting.model)) {
    if ids.is_empty() { panic("figures only change with some part's origin") }
    postings[at].statements = ids
  }

  postings
}
