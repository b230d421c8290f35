// These tests run the real main on a simulated machine.
import time
import server/scenarios {
  CommandResult, check_all_or_nothing, check_concurrent, read_file, run_command, write_file,
}
import ./samples { parts_csv, prices_csv, production_csv, rules_json }

// The machine has the rules and two months' files, and no ledger yet.
fn with_files(scene: fn()) {
  files: [(Str, [u8])] = [
    ("rules.json", rules_json),
    ("jan/production.csv", production_csv),
    ("jan/parts.csv", parts_csv),
    ("jan/prices.csv", prices_csv),
    ("feb/production.csv", "date,model,units\n2026-02-05,Sedan,100\n"),
    ("feb/parts.csv", parts_csv),
    ("feb/prices.csv", prices_csv),
  ]

  scenarios.run(main, autostart: false, files: files, scene)
}

fn with_january(scene: fn()) {
  with_files(() => {
    _ = output("rules rules.json")
    _ = output("load 2026-01 jan")
    scene()
  })
}

// What a command prints, with DATE for the day on which it ran. It has to succeed.
fn output(command: Str) -> Text {
  result = run_command(command)
  expect (result.exit_code, result.stderr) == (0, "")
  result.stdout.replace("{time.date(Clock.now())} ", "DATE ").trim_end()
}

fn expect_refused(command: Str, message: Str) {
  before = read_file("ledger.json")
  expect run_command(command) == CommandResult { exit_code: 1, stderr: "regional: {message}\n" }
  expect read_file("ledger.json") == before
}

const unchanged = "Nothing has changed: that's already on file."

test "a month is remembered, and loading it again doesn't count it twice" with scenarios {
  with_january(() => {
    expect output("load 2026-01 jan") == unchanged
    expect output("rules rules.json") == unchanged
    expect output("history") == """
      #1 DATE Set the rules for 2026
      #2 DATE Loaded 2026-01
        2026-01 Sedan: 30.00% (30,000.00 of 100,000.00, 100 built)
      """
  })
}

test "only rules start a ledger, and it can be anywhere" with scenarios {
  with_files(() => {
    missing = "there's no ledger; start one with `regional rules`, or name one with --ledger"
    expect_refused("load 2026-01 jan", missing)
    expect output("--ledger other.json rules rules.json") == "#1 DATE Set the rules for 2026"
    expect_refused("history", missing)
    expect output("history --ledger other.json") == "#1 DATE Set the rules for 2026"
  })
}

test "a load that's refused changes nothing" with scenarios {
  with_january(() => {
    expect_refused("load 2026-02 nowhere", "nowhere/production.csv: no such file or folder")
    expect_refused("load 2026-03 feb", "production.csv: 2026-02-05 isn't in 2026-03")
    write_file("feb/production.csv", "date,model,units\n2027-02-05,Sedan,100\n")
    expect_refused(
      "load 2027-02 feb",
      "there are no rules for 2027; add them with `regional rules`",
    )
  })
}

test "a damaged ledger is left as it is" with scenarios {
  with_files(() => {
    write_file("ledger.json", `{"entries":[`)
    expect_refused("rules rules.json", "the ledger can't be read: must be JSON, but ends too soon")
  })
}

table Concurrent | arguments: Str {
  load           | "load 2026-02 feb"
  history        | "history"
}

test "two commands at once act as if one ran after the other" with scenarios {
  first = each(Concurrent.all)
  second = each(Concurrent.all)
  with_january(() => check_concurrent(first.arguments, second.arguments, reads: ["history"]))
}

test "whatever fails, a load is saved whole or not at all" with scenarios {
  with_january(() => check_all_or_nothing("load 2026-02 feb", reads: ["history"]))
}
