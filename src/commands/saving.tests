// The ledger's file, and what holds for every command that changes it.
import server/scenarios { check_all_or_nothing, check_concurrent, read_file, write_file }
import ../main { late_statements, with_files, with_january }
import ./steps { expect_refused, output, set_price, set_subassembly_rule }

table Concurrent | arguments: Str {
  load           | "load 2026-02 feb"
  add            | "statements late.csv"
  withdraw       | "withdraw S-pump --reason audit"
  end            | "end S-pump 2026-01-15 --reason moved"
  history        | "history"
  project        | "project"
}

// Each of these revises January, once `with_revisions_ready` has changed the files.
const revising_commands = [
  "withdraw S-pump --reason audit",
  "end S-seat 2026-01-15 --reason moved",
  "end S-seat 2026-01-05 --reason 'brought forward'",
  "statements late.csv",
  "rules rules.json --reason ruling",
  "load 2026-01 jan --reason invoices",
  "load 2026-02 feb",
]

fn with_revisions_ready(scene: fn()) {
  with_january(() => {
    set_subassembly_rule("engine", threshold: 80)
    set_price("jan", "Sedan", "1100.00")
    write_file("feb/statements.csv", late_statements)
    scene()
  })
}

// What's under the entries' headings.
fn indented(page: Str) -> Text {
  page.lines().filter(line => line.starts_with(" ")).join("\n")
}

test "only rules start a ledger, and it can be anywhere" with scenarios {
  with_files(() => {
    missing = "there's no ledger; start one with `regional rules`, or name one with --ledger"
    expect_refused("load 2026-01 jan", missing)
    expect output("--ledger other.json rules rules.json") == "#1 DATE Set the rules for 2026"
    expect_refused("history", missing)
    expect output("history --ledger other.json") == "#1 DATE Set the rules for 2026"
  })
}

test "a damaged ledger is left as it is" with scenarios {
  with_files(() => {
    write_file("ledger.json", `{"journal":{"entries":[`)
    expect_refused("rules rules.json", "the ledger can't be read: must be JSON, but ends too soon")
  })
}

test "evidence that's been edited in the ledger isn't blamed on the next statement" with scenarios {
  with_january(() => {
    saved = read_file("ledger.json") else panic("January was saved")
    write_file("ledger.json", saved.replace(`"units":60`, `"units":61`))
    command = each("statements late.csv", "report")
    expect_refused(command, "the ledger can't be read: it's been damaged or edited")
  })
}

test "two commands at once act as if one ran after the other" with scenarios {
  first = each(Concurrent.all)
  second = each(Concurrent.all)
  with_january(() => check_concurrent(first.arguments, second.arguments, reads: ["history"]))
}

test "every command prints just the revisions that it adds to the history" with scenarios {
  commands = [each(revising_commands), each(revising_commands)]
  with_revisions_ready(() => {
    for at, command in commands {
      before = output("history")
      printed = output(command)
      expect indented(printed) == indented(output("history").trim_prefix(before))
      expect at > 0 or printed.contains("2026-01 Sedan is revised")
    }
  })
}

test "whatever fails, a load or a revision is saved whole or not at all" with scenarios {
  command = each(revising_commands)
  with_revisions_ready(() => check_all_or_nothing(command, reads: ["history"]))
}
