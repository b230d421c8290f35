// These tests run the real main on a simulated machine.
import server/scenarios {
  CommandResult, check_all_or_nothing, check_concurrent, read_file, run_command, write_file,
}
import ./samples { parts_csv, prices_csv, production_csv, rules_json, statements_csv }
import ./commands/steps {
  add_model_to_rules, add_rows, expect_refused, file_text, output, set_price, set_subassembly_rule,
}

const example = embed "../example/"

// Only the first of these changes anything that was built in January.
pub const late_statements = """
  statement,supplier,part,country,from,to
  S-chip,Fab,chip,US,2026-01-15,2026-01-31
  S-idle,Fab,chip,US,2026-01-11,2026-01-14
  S-again,Comfy,seat,US,2026-01-01,2026-12-31
  """

// The machine has the files of the small carmaker in samples.tests, and no ledger yet.
pub fn with_files(scene: fn()) {
  files: [(Str, [u8])] = [
    ("rules.json", rules_json),
    ("jan/production.csv", production_csv),
    ("jan/parts.csv", parts_csv),
    ("jan/prices.csv", prices_csv),
    ("jan/statements.csv", statements_csv),
    ("late.csv", late_statements),
    ("feb/production.csv", "date,model,units\n2026-02-05,Sedan,100\n"),
    ("feb/parts.csv", parts_csv),
    ("feb/prices.csv", prices_csv),
  ]

  scenarios.run(main, autostart: false, files: files, scene)
}

// The same, with the rules and January on file.
pub fn with_january(scene: fn()) {
  with_files(() => {
    _ = output("rules rules.json")
    _ = output("load 2026-01 jan")
    scene()
  })
}

// The machine has the example's files, and a ledger with its rules.
pub fn with_example(scene: fn()) {
  with_files(() => {
    for (name, contents) in example { write_file(name, contents) }
    _ = output("rules rules.json")
    scene()
  })
}

pub fn load_both_months() {
  _ = output("load 2026-01 2026-01")
  _ = output("load 2026-02 2026-02")
}

// The same, with the example's January and February loaded as they are.
pub fn with_both_months(scene: fn()) {
  with_example(() => {
    load_both_months()
    scene()
  })
}

test "only rules start a ledger, and it can be anywhere" with scenarios {
  with_files(() => {
    missing = "there's no ledger; start one with `regional rules`, or name one with --ledger"
    expect_refused("load 2026-01 jan", missing)
    expect output("--ledger other.json rules rules.json") == "#1 DATE Set the rules for 2026"
    expect_refused("history", missing)
    expect output("history --ledger other.json") == "#1 DATE Set the rules for 2026"
  })
}

// A ledger with each kind of entry that there was before `end`, and what the program then printed.
const old_ledger = embed "../test/old_ledger/"

test "a ledger from before statements could be ended gives the same answers" with scenarios {
  command = each("history", "report", "project")
  with_files(() => {
    for (name, contents) in old_ledger { write_file(name, contents) }
    expect run_command(command)
      == CommandResult { exit_code: 0, stdout: file_text("{command}.txt") }
  })
}

// A ledger from when these were accepted, and what the program then printed. January's gearbox
// contains itself, February's LX is both a Sedan and a Truck, and CO-3 is ended after its `to`.
const ledger_with_mistakes = embed "../test/ledger_with_mistakes/"

fn with_mistakes_on_file(scene: fn()) {
  with_example(() => {
    for (name, contents) in ledger_with_mistakes { write_file(name, contents) }
    scene()
  })
}

test "a ledger that holds what's now refused gives the same answers" with scenarios {
  command = each("history", "report", "project")
  with_mistakes_on_file(() => {
    expect run_command(command)
      == CommandResult { exit_code: 0, stdout: file_text("{command}.txt") }
  })
}

test "a ledger that holds what's now refused can be revised" with scenarios {
  command = each(
    "withdraw CO-3 --reason audit",
    "end CO-3 2026-01-20 --reason moved",
    "statements late.csv",
    "rules rules.json --reason ruling",
  )
  with_mistakes_on_file(() => {
    add_rows("late.csv", ["FA-1,Fab,controller,US,2026-01-01,2026-12-31"])
    add_model_to_rules("Truck")
    set_subassembly_rule("engine", threshold: 80)
    printed = output(command)
    for month in ["2026-01", "2026-02"] { expect printed.contains("{month} Sedan is revised") }
  })
}

test "a variant that's on file for two models is revised for both" with scenarios {
  with_mistakes_on_file(() => {
    expect output("end PW-1 2026-01-31 --reason 'the press shop closed'") == """
      Statement PW-1 now ends on 2026-01-31.
        2026-02 Sedan is revised, because of the ending of PW-1 on 2026-01-31
          was 88.12% (14,100,000.00 of 16,000,000.00, 500 built)
          now 31.87% (5,100,000.00 of 16,000,000.00, 500 built)
        2026-02 Truck is revised, because of the ending of PW-1 on 2026-01-31
          was 84.37% (2,700,000.00 of 3,200,000.00, 100 built)
          now 28.12% (900,000.00 of 3,200,000.00, 100 built)
      """
  })
}

test "a ledger that holds what's now refused can be corrected, a month at a time" with scenarios {
  corrections = [("2026-01", "now 81.00%"), ("2026-02", "now 78.00%")]
  first = each(0, 1)
  with_mistakes_on_file(() => {
    for (month, share) in [corrections[first], corrections[1 - first]] {
      expect output("load {month} {month} --reason typo").contains(share)
    }

    expect output("report").contains("Running share: 79.50%")
  })
}

test "a damaged ledger is left as it is" with scenarios {
  with_files(() => {
    write_file("ledger.json", `{"journal":{"entries":[`)
    expect_refused("rules rules.json", "the ledger can't be read: must be JSON, but ends too soon")
  })
}

test "evidence that's been edited in the ledger isn't blamed on the next statement" with scenarios {
  with_january(() => {
    saved = read_file("ledger.json") else panic("January was saved")
    write_file("ledger.json", saved.replace(`"units":60`, `"units":61`))
    command = each("statements late.csv", "report")
    expect_refused(command, "the ledger can't be read: it's been damaged or edited")
  })
}

table Concurrent | arguments: Str {
  load           | "load 2026-02 feb"
  add            | "statements late.csv"
  withdraw       | "withdraw S-pump --reason audit"
  end            | "end S-pump 2026-01-15 --reason moved"
  history        | "history"
  project        | "project"
}

test "two commands at once act as if one ran after the other" with scenarios {
  first = each(Concurrent.all)
  second = each(Concurrent.all)
  with_january(() => check_concurrent(first.arguments, second.arguments, reads: ["history"]))
}

// Each of these revises January, once `with_revisions_ready` has changed the files.
const revising_commands = [
  "withdraw S-pump --reason audit",
  "end S-seat 2026-01-15 --reason moved",
  "end S-seat 2026-01-05 --reason 'brought forward'",
  "statements late.csv",
  "rules rules.json --reason ruling",
  "load 2026-01 jan --reason invoices",
  "load 2026-02 feb",
]

fn with_revisions_ready(scene: fn()) {
  with_january(() => {
    set_subassembly_rule("engine", threshold: 80)
    set_price("jan", "Sedan", "1100.00")
    write_file("feb/statements.csv", late_statements)
    scene()
  })
}

// What's under the entries' headings.
fn indented(page: Str) -> Text {
  page.lines().filter(line => line.starts_with(" ")).join("\n")
}

test "every command prints just the revisions that it adds to the history" with scenarios {
  commands = [each(revising_commands), each(revising_commands)]
  with_revisions_ready(() => {
    for at, command in commands {
      before = output("history")
      printed = output(command)
      expect indented(printed) == indented(output("history").trim_prefix(before))
      expect at > 0 or printed.contains("2026-01 Sedan is revised")
    }
  })
}

test "whatever fails, a load or a revision is saved whole or not at all" with scenarios {
  command = each(revising_commands)
  with_revisions_ready(() => check_all_or_nothing(command, reads: ["history"]))
}
