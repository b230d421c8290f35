// Ledgers that earlier versions of the program wrote.
import server/scenarios { CommandResult, run_command, write_file }
import ../main { with_example, with_files }
import ./steps {
  add_model_to_rules, add_rows, expect_refused, file_text, output, set_subassembly_rule, unchanged,
}

// A ledger with each kind of entry that there was before `end`, and what the program then printed.
const old_ledger = embed "../../test/old_ledger/"

// A ledger from when these were accepted, and what the program then printed. January's gearbox
// contains itself, February's LX is both a Sedan and a Truck, and CO-3 is ended after its `to`.
const ledger_with_mistakes = embed "../../test/ledger_with_mistakes/"

// The example after a withdrawal, late statements, a correction, an end and revised rules.
const ledger_with_every_entry = embed "../../test/ledger_with_every_entry/"

fn with_every_entry_on_file(scene: fn()) {
  with_example(() => {
    for (name, contents) in ledger_with_every_entry { write_file(name, contents) }
    scene()
  })
}

fn with_mistakes_on_file(scene: fn()) {
  with_example(() => {
    for (name, contents) in ledger_with_mistakes { write_file(name, contents) }
    scene()
  })
}

test "a ledger from before statements could be ended gives the same answers" with scenarios {
  command = each("history", "report", "project")
  with_files(() => {
    for (name, contents) in old_ledger { write_file(name, contents) }
    expect run_command(command)
      == CommandResult { exit_code: 0, stdout: file_text("{command}.txt") }
  })
}

test "a ledger with mistakes that used to be accepted gives the same answers" with scenarios {
  command = each("history", "report", "project")
  with_mistakes_on_file(() => {
    expect run_command(command)
      == CommandResult { exit_code: 0, stdout: file_text("{command}.txt") }
  })
}

test "a ledger with mistakes that used to be accepted can be revised" with scenarios {
  command = each(
    "withdraw CO-3 --reason audit",
    "end CO-3 2026-01-20 --reason moved",
    "statements late.csv",
    "rules rules.json --reason ruling",
  )
  with_mistakes_on_file(() => {
    add_rows("late.csv", ["FA-1,Fab,controller,US,2026-01-01,2026-12-31"])
    add_model_to_rules("Truck")
    set_subassembly_rule("engine", threshold: 80)
    printed = output(command)
    for month in ["2026-01", "2026-02"] { expect printed.contains("{month} Sedan is revised") }
  })
}

test "a variant that's on file for two models is revised for both" with scenarios {
  with_mistakes_on_file(() => {
    expect output("end PW-1 2026-01-31 --reason 'the press shop closed'") == """
      Statement PW-1 now ends on 2026-01-31.
        2026-02 Sedan is revised, because of the ending of PW-1 on 2026-01-31
          was 88.12% (14,100,000.00 of 16,000,000.00, 500 built)
          now 31.87% (5,100,000.00 of 16,000,000.00, 500 built)
        2026-02 Truck is revised, because of the ending of PW-1 on 2026-01-31
          was 84.37% (2,700,000.00 of 3,200,000.00, 100 built)
          now 28.12% (900,000.00 of 3,200,000.00, 100 built)
      """
  })
}

test "a ledger with mistakes that used to be accepted can be corrected, a month at a time"
    with scenarios {
  corrections = [("2026-01", "now 81.00%"), ("2026-02", "now 78.00%")]
  first = each(0, 1)
  with_mistakes_on_file(() => {
    for (month, share) in [corrections[first], corrections[1 - first]] {
      expect output("load {month} {month} --reason typo").contains(share)
    }

    expect output("report").contains("Running share: 79.50%")
  })
}

test "a ledger with every kind of entry gives the same answers" with scenarios {
  command = each("history", "report")
  with_every_entry_on_file(() => {
    expect run_command(command)
      == CommandResult { exit_code: 0, stdout: file_text("{command}.txt") }
  })
}

test "a ledger with every kind of entry isn't changed by its first files" with scenarios {
  with_every_entry_on_file(() => {
    before = file_text("ledger.json")
    add_rows("2026-01/statements.csv", [
      "FL-10,Flow,pump,US,2026-01-20,2026-12-31",
      "CO-4,Comfy,seat,MX,2026-02-15,2026-12-31",
      "PW-2,Press Works,body,US,2026-02-01,2027-01-31",
    ])
    expect output("statements 2026-01/statements.csv")
      == "{unchanged}\nWarning: these statements stay withdrawn: FL-9"
    expect file_text("ledger.json") == before
    expect_refused(
      "load 2026-02 2026-02",
      "2026-02 was reported from other files; to correct it, give a --reason",
    )
  })
}
