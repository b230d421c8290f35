// The simulated machines on which the real main is tested. The tests are in commands/, with a file
// for each subject.
import server/scenarios { write_file }
import ./samples { parts_csv, prices_csv, production_csv, rules_json, statements_csv }
import ./commands/steps { output }

const example = embed "../example/"

// Only the first of these changes anything that was built in January.
pub const late_statements = """
  statement,supplier,part,country,from,to
  S-chip,Fab,chip,US,2026-01-15,2026-01-31
  S-idle,Fab,chip,US,2026-01-11,2026-01-14
  S-again,Comfy,seat,US,2026-01-01,2026-12-31
  """

// The machine has the files of the small carmaker in samples.tests, and no ledger yet.
pub fn with_files(scene: fn()) {
  files: [(Str, [u8])] = [
    ("rules.json", rules_json),
    ("jan/production.csv", production_csv),
    ("jan/parts.csv", parts_csv),
    ("jan/prices.csv", prices_csv),
    ("jan/statements.csv", statements_csv),
    ("late.csv", late_statements),
    ("feb/production.csv", "date,model,units\n2026-02-05,Sedan,100\n"),
    ("feb/parts.csv", parts_csv),
    ("feb/prices.csv", prices_csv),
  ]

  scenarios.run(main, autostart: false, files: files, scene)
}

// The same, with the rules and January on file.
pub fn with_january(scene: fn()) {
  with_files(() => {
    _ = output("rules rules.json")
    _ = output("load 2026-01 jan")
    scene()
  })
}

// The machine has the example's files, and a ledger with its rules.
pub fn with_example(scene: fn()) {
  with_files(() => {
    for (name, contents) in example { write_file(name, contents) }
    _ = output("rules rules.json")
    scene()
  })
}

pub fn load_both_months() {
  _ = output("load 2026-01 2026-01")
  _ = output("load 2026-02 2026-02")
}

// The same, with the example's January and February loaded as they are.
pub fn with_both_months(scene: fn()) {
  with_example(() => {
    load_both_months()
    scene()
  })
}
