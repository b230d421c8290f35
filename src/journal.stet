// All that's saved: each piece of evidence in the order it came, with the figures that it led to.
// A figure has nowhere to live but beside the event that caused it, and entries are only added.
import json { Json }
import time { YearMonth }
import ./evidence { Evidence }
import ./figures { Figures }
import ./input { Label }
import ./rules { Rules }
import ./statements { Statement }

pub type Event =
  | rules_set(Rules)
  | rules_revised(rules: Rules, reason: Label)
  | month_loaded(Frozen<Evidence>)
  | month_corrected(evidence: Frozen<Evidence>, reason: Label)
  | statements_added(List<Statement>)
  | statement_withdrawn(id: Text, reason: Label)

// A model's figures for a month, which take the place of any earlier ones. If the event added
// statements, `statements` has the ids of those that made the difference.
pub data Posting { month: YearMonth, model: Text, figures: Figures, statements: List<Text> = [] }

pub data Entry { at: Moment, event: Event, postings: List<Posting> }

fn Entry.posting(self, month: YearMonth, model: Str) -> read Posting? {
  @postings.first_where(each => each.month == month and each.model == model)
}

pub type Journal { pub readonly entries: List<Entry> }
  // No entry is ever changed or removed.
  claim every method {
    identical(@entries.first_items((old @entries).size), old @entries)
  }

pub Journal is Json { is_saved = true }

pub fn Journal.new() -> Journal { Journal { entries: [] } }

pub fn Journal.append(edit self, take entry: Entry) {
  claim identical(@entries, old @entries + [old entry])

  @entries.push(entry)
}

// The posting for the month and the model in the latest entry that has one.
pub spec fn last_posted(entries: [Entry], month: YearMonth, model: Str) -> Figures {
  entry = entries.last() else return Figures {}
  at = entry.postings.find_where(each => each.month == month and each.model == model)
    else return last_posted(entries[..entries.size - 1], month, model)
  entry.postings[at].figures
}

// The figures that stood after these entries. They're zero for a model that wasn't built.
pub fn reported(entries: [Entry], month: YearMonth, model: Str) -> Figures {
  claim identical(result, last_posted(entries, month, model))

  for at, entry in reverse entries {
    invariant identical(
      last_posted(entries, month, model),
      last_posted(entries[..at], month, model),
    )

    if entry.posting(month, model) is some(posting) { return posting.figures }
  }

  Figures {}
}

// The models that have had figures for the month, once for each posting.
pub fn models(entries: [Entry], month: YearMonth) -> List<Text> {
  claim every model: Text {
    result.has(model) or identical(last_posted(entries, month, model), Figures {})
  }

  entries.flat_map(
    entry => entry.postings.filter(each => each.month == month).map(each => each.model)
  )
}

// The numbers of the entries that revised these figures. Entries are numbered from 1.
pub fn revisions(entries: [Entry], month: YearMonth, model: Str) -> List<Int> {
  var numbers = List<Int>()
  for at, entry in entries {
    if entry.event is :month_loaded(_) { continue }
    if entry.posting(month, model) is not none { numbers.push(at + 1) }
  }

  numbers
}
