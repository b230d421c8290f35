// All that's saved: each piece of evidence in the order it came, with the figures that it led to.
// A figure has nowhere to live but beside the event that caused it, and entries are only added.
import json { Json }
import time { Date, YearMonth }
import ./evidence { Evidence }
import ./figures { Figures }
import ./input { Label }
import ./rules { Rules }
import ./statements { Statement }

pub type Event =
  | rules_set(Rules)
  | rules_revised(rules: Rules, reason: Label)
  | month_loaded(Frozen<Evidence>)
  | month_corrected(evidence: Frozen<Evidence>, reason: Label)
  | statements_added(List<Statement>)
  | statement_withdrawn(id: Text, reason: Label)
  | statement_ended(id: Text, last_day: Date, reason: Label)

// A model's figures for a month, which take the place of any earlier ones. If the event added
// statements, `statements` has the ids of those that made the difference.
pub data Posting { month: YearMonth, model: Text, figures: Figures, statements: List<Text> = [] }

pub data Entry { at: Moment, event: Event, postings: List<Posting> }

fn Entry.posting(self, month: YearMonth, model: Str) -> read Posting? {
  @postings.first_where(each => each.month == month and each.model == model)
}

pub type Journal { pub readonly entries: List<Entry> }
  // No entry is ever changed or removed.
  claim every method {
    identical(@entries.first_items((old @entries).size), old @entries)
  }

pub Journal is Json { is_saved = true }

pub fn Journal.new() -> Journal { Journal { entries: [] } }

pub fn Journal.append(edit self, take entry: Entry) {
  claim identical(@entries, old @entries + [old entry])

  @entries.push(entry)
}

// The posting for the month and the model in the latest entry that has one.
pub spec fn last_posted(entries: [Entry], month: YearMonth, model: Str) -> Figures {
  entry = entries.last() else return Figures {}
  at = entry.postings.find_where(each => each.month == month and each.model == model)
    else return last_posted(entries[..entries.size - 1], month, model)
  entry.postings[at].figures
}

// The figures that stood after these entries. They're zero for a model that wasn't built.
pub fn reported(entries: [Entry], month: YearMonth, model: Str) -> Figures {
  claim identical(result, last_posted(entries, month, model))

  for at, entry in reverse entries {
    invariant identical(
      last_posted(entries, month, model),
      last_posted(entries[..at], month, model),
    )

    if entry.posting(month, model) is some(posting) { return posting.figures }
  }

  Figures {}
}

// The models that have had figures for the month, once for each posting.
fn models(entries: [Entry], month: YearMonth) -> List<Text> {
  claim every model: Text {
    result.has(model) or identical(last_posted(entries, month, model), Figures {})
  }

  entries.flat_map(
    entry => entry.postings.filter(each => each.month == month).map(each => each.model)
  )
}

// The figures that would stand if these postings came after the entries.
pub spec fn after_posting(
  entries: [Entry],
  postings: [Posting],
  month: YearMonth,
  model: Str,
) -> Figures {
  at = postings.find_where(each => each.month == month and each.model == model)
    else return last_posted(entries, month, model)
  postings[at].figures
}

// The postings that make these the month's figures. A correction may take away all that a model
// built, so one that's left out goes back to zero.
pub fn changes(entries: [Entry], month: YearMonth, by_model: Map<Text, Figures>) -> List<Posting> {
  claim every model: Text {
    after_posting(entries, result, month, model) == (by_model.get(model) else Figures {})
  }

  // Nothing is posted that doesn't change.
  claim every posting in result {
    posting.month == month and posting.figures != last_posted(entries, month, posting.model)
  }

  var postings = List<Posting>()
  names = Set.of(by_model.keys() + models(entries, month)).keys().sorted()
  for done, model in names {
    invariant every posting in postings {
      posting.month == month
        and posting.figures != last_posted(entries, month, posting.model)
        and identical(posting.figures, by_model.get(posting.model) else Figures {})
    }

    invariant every name in names[..done] {
      postings.any(each => each.model == name)
        or last_posted(entries, month, name) == (by_model.get(name) else Figures {})
    }

    figures = by_model.get(model) else Figures {}
    if figures != reported(entries, month, model) {
      postings.push(Posting { month, model, figures })
    }
  }

  postings
}

// The numbers of the entries that revised these figures. Entries are numbered from 1.
pub fn revisions(entries: [Entry], month: YearMonth, model: Str) -> List<Int> {
  var numbers = List<Int>()
  for at, entry in entries {
    if entry.event is :month_loaded(_) { continue }
    if entry.posting(month, model) is not none { numbers.push(at + 1) }
  }

  numbers
}
