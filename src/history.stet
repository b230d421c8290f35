// Describes the journal's entries: what happened, and what it did to the figures.
import time
import ./figures { Figures, Status }
import ./journal { Entry, Event, Posting }
import ./text { money, percent }

// Describes the entries from position `first` on.
pub fn describe(entries: [Entry], first: Size) -> Text {
  var lines = List<Text>()
  for at in first..entries.size {
    entry = entries[at]
    lines.push("#{at + 1} {time.date(entry.at)} {headline(entry.event)}")
    for posting in entry.postings {
      if entry.event is :month_loaded(_) {
        lines.push("  {posting.month} {posting.model}: {summary(posting.figures)}")
      } else {
        before = journal.reported(entries[..at], posting.month, posting.model)
        lines.append(revision(before, posting, entry.event))
      }
    }
  }

  text.page(lines)
}

fn headline(event: Event) -> Text {
  match event {
    :rules_set(rules) => "Set the rules for {rules.year}"
    :month_loaded(loaded) => "Loaded {loaded.month}"
    :statements_added(added) =>
      "Added {Set.of(added.map(each => Text(each.id))).size.with_noun("statement", "statements")}"
    :statement_withdrawn(id, reason) => "Withdrew statement {id}: {reason}"
  }
}

fn revision(before: Figures, posting: Posting, event: Event) -> List<Text> {
  after = posting.figures
  var lines: List<Text> = [
    "  {posting.month} {posting.model} is revised, because of {cause(event, posting)}",
    "    was {summary(before)}",
    "    now {summary(after)}",
  ]

  for name in Set.of(before.subassemblies.keys() + after.subassemblies.keys()).keys().sorted() {
    was = before.subassemblies.get(name) else Status {}
    now = after.subassemblies.get(name) else Status {}
    if was != now {
      lines.push("    {name} was {status(was)}, and is now {status(now)}")
    }
  }

  lines
}

fn cause(event: Event, posting: Posting) -> Text {
  match event {
    :rules_set(_) | :month_loaded(_) => panic("a first load revises nothing")
    :statements_added(_) => {
      noun = if posting.statements.size == 1 { "statement" } else { "statements" }
      "{noun} {posting.statements.join(", ")}"
    }
    :statement_withdrawn(id, _) => "the withdrawal of {id}"
  }
}

fn status(counts: Status) -> Text {
  vehicles = counts.originating + counts.short
  if vehicles == 0 { return "not tested" }
  "originating in {counts.originating.with_commas()} of {vehicles.with_commas()}"
}

fn summary(figures: Figures) -> Text {
  share = figures.content().share() else return "none built"
  "{percent(share)} ({money(figures.regional)} of {money(figures.value)}, {figures.units.with_commas()} built)"
}
