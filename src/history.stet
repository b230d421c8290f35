// Describes the journal's entries: what happened, and what it did to the figures.
import time
import ./figures { Figures }
import ./journal { Entry, Event }
import ./text { money, percent }

// Describes the entries from position `first` on.
pub fn describe(entries: [Entry], first: Size) -> Text {
  var lines = List<Text>()
  for at in first..entries.size {
    entry = entries[at]
    lines.push("#{at + 1} {time.date(entry.at)} {headline(entry.event)}")
    for posting in entry.postings {
      lines.push("  {posting.month} {posting.model}: {summary(posting.figures)}")
    }
  }

  text.page(lines)
}

fn headline(event: Event) -> Text {
  match event {
    :rules_set(rules) => "Set the rules for {rules.year}"
    :month_loaded(loaded) => "Loaded {loaded.month}"
  }
}

fn summary(figures: Figures) -> Text {
  share = figures.content().share() else return "none built"
  "{percent(share)} ({money(figures.regional)} of {money(figures.value)}, {figures.units.with_commas()} built)"
}
