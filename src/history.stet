// Describes the journal's entries: what happened, and what it did to the figures.
import time
import ./differences
import ./figures { Figures, Status }
import ./journal { Entry, Event, Posting }
import ./text { money, percent }

pub fn describe(entries: [Entry]) -> Text { page_from(entries, 0, heading) }

// What a command prints of the entries that it added, from position `first` on. They're as in the
// history, except that an end has a heading of its own.
pub fn announce(entries: [Entry], first: Size) -> Text {
  page_from(entries, first, (at, entry) => match entry.event {
    :statement_ended(id, last_day, _) => "Statement {id} now ends on {last_day}."
    else => heading(at, entry)
  })
}

fn page_from(entries: [Entry], first: Size, heading_of: fn(Size, Entry) -> Text) -> Text {
  var lines = List<Text>()
  for at in first..entries.size {
    entry = entries[at]
    lines.push(heading_of(at, entry))
    for change in corrections(entries[..at], entry.event) { lines.push("  {change}") }
    for posting in entry.postings {
      if entry.event is :month_loaded(_) {
        lines.push("  {posting.month} {posting.model}: {summary(posting.figures)}")
      } else {
        before = journal.reported(entries[..at], posting.month, posting.model)
        lines.append(revision(before, posting, entry.event))
      }
    }
  }

  text.page(lines)
}

fn heading(at: Size, entry: Entry) -> Text {
  "#{at + 1} {time.date(entry.at)} {headline(entry.event)}"
}

fn headline(event: Event) -> Text {
  match event {
    :rules_set(rules) => "Set the rules for {rules.year}"
    :rules_revised(rules, reason) => "Revised the rules for {rules.year}: {reason}"
    :month_loaded(loaded) => "Loaded {loaded.month}"
    :month_corrected(loaded, reason) => "Corrected {loaded.month}: {reason}"
    :statements_added(added) =>
      "Added {Set.of(added.map(each => Text(each.id))).size.with_noun("statement", "statements")}"
    :statement_withdrawn(id, reason) => "Withdrew statement {id}: {reason}"
    :statement_ended(id, last_day, reason) => "Ended statement {id} on {last_day}: {reason}"
  }
}

// How the event's rules or files differ from those that they replace.
fn corrections(earlier: [Entry], event: Event) -> List<Text> {
  for entry in reverse earlier {
    match entry.event {
      :rules_set(was) | :rules_revised(was, _) => if event is :rules_revised(now, _)
          and now.year == was.year {
        return differences.between_rules(was, now)
      }
      :month_loaded(was) | :month_corrected(was, _) => if event is :month_corrected(now, _)
          and now.month == was.month {
        return differences.between_evidence(was, now)
      }
      :statements_added(_) | :statement_withdrawn(_, _) | :statement_ended(_, _, _) => {}
    }
  }

  []
}

fn revision(before: Figures, posting: Posting, event: Event) -> List<Text> {
  after = posting.figures
  var lines: List<Text> = [
    "  {posting.month} {posting.model} is revised, because of {cause(event, posting)}",
    "    was {summary(before)}",
    "    now {summary(after)}",
  ]

  for name in text.keys_in_either(before.subassemblies, after.subassemblies) {
    was = before.subassemblies.get(name) else Status {}
    now = after.subassemblies.get(name) else Status {}
    if was != now {
      lines.push("    {name} was {status(was)}, and is now {status(now)}")
    }
  }

  lines
}

fn cause(event: Event, posting: Posting) -> Text {
  match event {
    :rules_set(_) | :month_loaded(_) => panic("a first load revises nothing")
    :rules_revised(_, _) => "the revised rules"
    :month_corrected(_, _) => "the corrected files"
    :statements_added(_) => {
      noun = if posting.statements.size == 1 { "statement" } else { "statements" }
      "{noun} {posting.statements.join(", ")}"
    }
    :statement_withdrawn(id, _) => "the withdrawal of {id}"
    :statement_ended(id, last_day, _) => "the ending of {id} on {last_day}"
  }
}

fn status(counts: Status) -> Text {
  vehicles = counts.originating + counts.short
  if vehicles == 0 { return "not tested" }
  "originating in {counts.originating.with_commas()} of {vehicles.with_commas()}"
}

fn summary(figures: Figures) -> Text {
  share = figures.content().share() else return "none built"
  "{percent(share)} ({money(figures.regional)} of {money(figures.value)}, {figures.units.with_commas()} built)"
}
