// The command line, and the files that it names.
import cli
import io
import system
import time { Date, YearMonth }
import ./history
import ./input { Label, Refusal }
import ./intake
import ./ledger { Ledger }
import ./options as sourcing
import ./projection_report
import ./report
import ./rules
import ./statements
import ./store
import ./text
import ./warnings

// Nothing is written but the ledger, and that only by `store.change`.
claim never uses files except [files.read, store.change]

// No command changes the ledger except by `change`, which describes any revisions.
claim never uses store.change except [change]

// Tracks each model's regional content through the year.
data Options {
  ledger: cli.File?,  // where the evidence is kept (default: ledger.json)
  command: Command,
}

type Command =
  | rules(file: cli.File, Correction)  // set a year's rules
  | load(month: YearMonth, folder: cli.File, Correction)  // load a month, such as 2026-01
  | statements(file: cli.File)  // add statements that came between loads
  | withdraw(statement: Label, Withdrawal)  // withdraw a statement, and rework its months
  | end(statement: Label, date: Date, Ending)  // give a statement a new last day
  | report(Selection)  // show where each model stands
  | project(Projecting)  // project the year's end, and try sourcing options
  | history  // list every load and revision

data Correction {
  reason: Label?,  // why this replaces what's on file, if it does
}

data Selection {
  year: time.Year?,  // if not that of the latest month loaded
  model: Text?,      // show only this model
  top: Top = 10,     // how many subassemblies, parts and missing statements to list for each model
}

type Top = Int where it >= 1

data Projecting {
  year: time.Year?,    // if not that of the latest month loaded
  model: Text?,        // show only this model
  options: cli.File?,  // a CSV file of sourcing options to try
}

data Withdrawal {
  reason: Label,  // why it's withdrawn
}

data Ending {
  reason: Label,  // why it ends on that day
}

Options is cli.Cli { command as "COMMAND" }

// Carries out the command, and returns what to print.
fn run(options: Options) -> Text {
  path: Path = options.ledger?.path() else "ledger.json"
  now = Clock.now()
  match options.command {
    :rules(file, correction) => set_rules(path, file, correction.reason, now)
    :load(month, folder, correction) => load(path, month, folder.path(), correction.reason, now)
    :statements(file) => add_statements(path, file, now)
    :withdraw(id, withdrawal) => change(path, ledger => {
      ledger.withdraw(id, withdrawal.reason, now)
      []
    })
    :end(id, last_day, ending) => end_statement(path, id, last_day, ending.reason, now)
    :report(selection) => {
      ledger = store.read(path)
      year = selection.year else ledger.facts.latest_year()
      report.year_to_date(ledger, year, selection.model, selection.top)
    }
    :project(request) => project(path, request)
    :history => history.describe(store.read(path).journal.entries)
  }
}

fn project(path: Path, request: Projecting) -> Text {
  // Projecting never changes what's on file.
  claim never uses files except [files.read]

  tried = if request.options is some(file) {
    sourcing.parse(file.text(), io.read_text(file.path()))
  } else {
    []
  }

  ledger = store.read(path)
  year = request.year else ledger.facts.latest_year()
  projection_report.describe(ledger, year, request.model, tried)
}

fn set_rules(path: Path, file: cli.File, reason: Label?, now: Moment) -> Text {
  year_rules = rules.parse(file.text(), io.read_text(file.path()))
  change(path, ledger => {
    ledger.set_rules(year_rules, reason, now)
    latest = ledger.facts.months_in(year_rules.year).last() else return []
    warnings.about_month(ledger.facts.evidence(latest), year_rules)
  }, may_create: true)
}

fn load(path: Path, month: YearMonth, folder: Path, reason: Label?, now: Moment) -> Text {
  production = io.read_text("{folder}/production.csv")
  parts = io.read_text("{folder}/parts.csv")
  prices = io.read_text("{folder}/prices.csv")
  loaded = Frozen.of(intake.parse(month, production, parts, prices))
  added = statements_in(folder)

  // The statements go first, so that the month isn't reported and then revised at once.
  change(path, ledger => {
    ledger.add_statements(added, now)
    ledger.load_month(loaded, reason, now)
    warnings.about_statements(added, ledger.facts.register)
      + warnings.about_month(loaded, ledger.facts.rules_for(month.year))
  })
}

// The file is optional. A broken link exists, so it's refused like any file that can't be read.
fn statements_in(folder: Path) -> List<statements.Statement> {
  file: Path = "{folder}/statements.csv"
  if not io.exists(file) { return [] }
  statements.parse("statements.csv", io.read_text(file))
}

fn add_statements(path: Path, file: cli.File, now: Moment) -> Text {
  added = statements.parse(file.text(), io.read_text(file.path()))
  change(path, ledger => {
    ledger.add_statements(added, now)
    warnings.about_statements(added, ledger.facts.register)
  })
}

fn end_statement(path: Path, id: Label, last_day: Date, reason: Label, now: Moment) -> Text {
  change(path, ledger => {
    ledger.end(id, last_day, reason, now)
    warnings.about_end(id, last_day, ledger.facts.register)
  })
}

const nothing_changed = "Nothing has changed: that's already on file.\n"

// Saves a change, and describes the entries that it added. `apply` returns any warnings.
fn change(
  path: Path,
  apply: readonly fn(edit Ledger) -> List<Text> fails Refusal,
  may_create: Bool = false,
) -> Text {
  store.change(path, may_create, ledger => {
    first = ledger.journal.entries.size
    warning_lines = text.page(apply(edit ledger))
    if ledger.journal.entries.size == first { return nothing_changed + warning_lines }

    history.announce(ledger.journal.entries, first) + warning_lines
  })
}

fn complain(exit_code: u8, message: Str) -> u8 {
  io.report(exit_code, "regional: {system.unquoted_line(message)}")
}

fn main() -> u8 {
  options = cli.read<Options>("regional") catch e { return cli.report(e) }
  output = run(options) catch e {
    return match e {
      Refusal(refused) => complain(1, refused.message)
      io.Error(failed) => complain(1, "{failed.unquoted()}")
    }
  }

  io.with_stdout(print => print(output)) catch e {
    return complain(3, "the command was carried out, but its output was lost: {e}")
  }

  0
}
