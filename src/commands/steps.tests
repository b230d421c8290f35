// What the tests in this folder do on their machine: run commands, and change the files for them.
import json
import time
import server/scenarios { CommandResult, read_file, run_command, write_file }
import ../rules { ModelRule, Rules, SubassemblyRule }

// What a command prints, with DATE for the day on which it ran. It has to succeed.
pub fn output(command: Str) -> Text {
  result = run_command(command)
  expect (result.exit_code, result.stderr) == (0, "")
  result.stdout.replace("{time.date(Clock.now())} ", "DATE ").trim_end()
}

pub fn expect_refused(command: Str, message: Str) {
  before = read_file("ledger.json")
  expect run_command(command) == CommandResult { exit_code: 1, stderr: "regional: {message}\n" }
  expect read_file("ledger.json") == before
}

pub const unchanged = "Nothing has changed: that's already on file."

pub fn file_text(path: Str) -> Text { read_file(path) else panic("the test wrote that file") }

pub fn write_rows(path: Str, rows: [Str]) { write_file(path, "{rows.join("\n")}\n") }

pub fn add_rows(path: Str, rows: [Str]) { write_rows(path, [file_text(path).trim_end()] + rows) }

pub fn replace_in(path: Str, was: Str, now: Str) {
  expect file_text(path).contains(was)
  write_file(path, file_text(path).replace(was, now))
}

pub fn set_price(folder: Str, part: Str, price: Str) {
  path: Text = "{folder}/prices.csv"
  rows = file_text(path)
  row = rows.lines().first_where(each => each.starts_with("{part},")) else panic("it has a price")
  replace_in(path, row, "{row.cut_last(',').0},{price}")
}

// Changes rules.json, and leaves it to the test to put that on file.
pub fn edit_rules(change: fn(edit Rules)) {
  var edited = rules.parse("rules.json", file_text("rules.json"))
  change(edit edited)
  write_file("rules.json", json.encode(edited))
}

pub fn set_sedan_plan(units: Int) {
  edit_rules(given => { given.models["Sedan"].planned_units = units })
}

pub fn set_subassembly_rule(name: Str, threshold: rules.Percent, roll_down: Bool = false) {
  edit_rules(given => {
    given.subassemblies[name] = SubassemblyRule { threshold, roll_down }
  })
}

pub fn add_model_to_rules(name: Str) {
  edit_rules(given => {
    given.models[name] = ModelRule { threshold: 75, planned_units: 1 }
  })
}

// Loads a month from a folder of its own, with this production and the other files of `like`.
pub fn load_month(month: Str, production: [Str], like: Str) {
  write_rows("{month}/production.csv", ["date,model,units"] + production)
  for name in ["parts.csv", "prices.csv", "statements.csv"] {
    if read_file("{like}/{name}") is some(contents) { write_file("{month}/{name}", contents) }
  }

  _ = output("load {month} {month}")
}

pub fn write_options(rows: [Str]) {
  write_rows("options.csv", ["option,part,from,country,price"] + rows)
}

pub const try_options = "project --options options.csv"
