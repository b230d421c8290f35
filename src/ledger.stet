// The changes that an analyst can make. Each goes through `record`, which works out its figures.
import time { YearMonth }
import ./causes
import ./evidence { Evidence }
import ./figures { Figures }
import ./input { Label, refusal }
import ./journal { Entry, Event, Journal, Posting }
import ./month { Month }
import ./rules { Rules }
import ./statements { Register, Statement }

// The evidence that stands now. It isn't saved, since the journal's events give it.
pub data Facts {
  rules: Map<Int, Rules> = Map(),
  months: Map<YearMonth, Frozen<Evidence>> = Map(),
  register: Register = Register.new(),
}

fn Facts.apply(edit self, event: Event) {
  match event {
    :rules_set(rules) | :rules_revised(rules, _) => @rules[rules.year] = rules
    :month_loaded(loaded) | :month_corrected(loaded, _) => @months[loaded.month] = loaded
    :statements_added(added) => for statement in added { _ = @register.add(statement) }
    :statement_withdrawn(id, _) => @register.withdraw(id)
  }
}

pub fn Facts.rules_for(self, year: Int) -> read Rules {
  @rules.get(year)
    else fail refusal("there are no rules for {year}; add them with `regional rules`")
}

pub fn Facts.months_in(self, year: Int) -> List<YearMonth> {
  @months.keys().filter(month => month.year == year).sorted()
}

// Next year's rules may be set early, so this goes by the months if there are any.
pub fn Facts.latest_year(self) -> Int {
  @months.keys().max()?.year else @rules.keys().max() else fail refusal("the ledger has no rules")
}

pub fn Facts.evidence(self, month: YearMonth) -> Frozen<Evidence> {
  @months.get(month) else panic("only a loaded month is asked for")
}

pub fn Facts.month(self, month: YearMonth) -> Month {
  Month.new(@evidence(month), @rules_for(month.year))
}

// Whether the event could change the month's figures.
fn touches(event: Event, month: YearMonth) -> Bool {
  match event {
    :rules_set(rules) | :rules_revised(rules, _) => rules.year == month.year
    :month_loaded(loaded) | :month_corrected(loaded, _) => loaded.month == month
    :statements_added(added) =>
      added.any(each => each.from.year_month() <= month <= each.to.year_month())
    :statement_withdrawn(_, _) => true
  }
}

pub type Ledger { pub readonly journal: Journal, pub readonly facts: Facts }

pub fn Ledger.new(take journal: Journal) -> Ledger {
  var facts = Facts {}
  for entry in journal.entries { facts.apply(entry.event) }
  Ledger { journal, facts }
}

pub fn Ledger.set_rules(edit self, take rules: Rules, reason: Label?, now: Moment) {
  on_file = @facts.rules.get(rules.year) else return @record(:rules_set(rules), now)
  if on_file == rules { return }
  why = reason
    else fail refusal("{rules.year} already has other rules; to revise them, give a --reason")
  @record(:rules_revised(rules, why), now)
}

pub fn Ledger.load_month(edit self, loaded: Frozen<Evidence>, reason: Label?, now: Moment) {
  on_file = @facts.months.get(loaded.month) else return @record(:month_loaded(loaded), now)
  if on_file == loaded { return }
  why = reason else fail refusal(
    "{loaded.month} was reported from other files; to correct it, give a --reason"
  )
  @record(:month_corrected(loaded, why), now)
}

// Records just those that aren't on file yet.
pub fn Ledger.add_statements(edit self, statements: [Statement], now: Moment) {
  var register = copy @facts.register, added = List<Statement>()
  for statement in statements {
    if register.add(statement) { added.push(statement) }
  }

  if not added.is_empty() { @record(:statements_added(added), now) }
}

pub fn Ledger.withdraw(edit self, id: Str, reason: Label, now: Moment) {
  if not @facts.register.has(id) { fail refusal("there's no statement {id}") }
  if not @facts.register.is_withdrawn(id) { @record(:statement_withdrawn(id, reason), now) }
}

fn Ledger.record(edit self, take event: Event, now: Moment) {
  var facts = copy @facts
  facts.apply(event)

  var postings = List<Posting>()
  for month in facts.months.keys().sorted() {
    if touches(event, month) { postings.append(@rework(month, facts, event)) }
  }

  @journal.append(Entry { at: now, event, postings })
  @facts = facts
}

// Posts the figures that these facts give, for each model where they aren't those reported.
fn Ledger.rework(self, month: YearMonth, facts: Facts, event: Event) -> List<Posting> {
  worked = facts.month(month)
  by_model = worked.figures(facts.register)
  var postings = List<Posting>()

  // A correction may take away all that a model built.
  for model in Set.of(by_model.keys() + journal.models(@journal.entries, month)).keys().sorted() {
    figures = by_model.get(model) else Figures {}
    if figures != journal.reported(@journal.entries, month, model) {
      postings.push(Posting { month, model, figures })
    }
  }

  if event is :statements_added(_) and not postings.is_empty() {
    models = postings.map(posting => posting.model)
    for at, ids in causes.by_model(worked, @facts.register, facts.register, models) {
      if ids.is_empty() { panic("figures only change with some part's origin") }
      postings[at].statements = ids
    }
  }

  postings
}
