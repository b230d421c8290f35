// What all of the analysts' files have in common, and the way to refuse one.
import csv

// The command can't be carried out, and has changed nothing.
pub data Refusal { message: Text }

pub fn refusal(message: Str) -> Refusal { Refusal { message } }

// A name or a reason. It's safe to print.
pub type Label = Text
  where not it.is_blank(), "can't be blank", is_printable(it), "can't hold control characters"

fn is_printable(text: Str) -> Bool {
  for char in text.chars {
    if char.is_unsafe_to_print() or char == '\t' or char == '\n' { return false }
  }

  true
}

// Prices and thresholds are both written with at most two decimal places.
pub type Hundredths = Decimal(2)

pub type Country = Text
  where it.size == 2 and it.bytes.all(byte => byte is 'A'..='Z'),
    "must be a code of two capitals, such as MX"

// Reads a CSV file's rows. `file` is its name, for messages.
pub fn rows<T: csv.Csv + Owned>(file: Str, text: Str, optional_columns: [Str] = []) -> List<T> {
  // An export that failed often leaves an empty file, which mustn't pass for one with no rows.
  if text.trim_prefix("\u{feff}").is_blank() { fail refusal("{file}: it has no header row") }

  for column in optional_columns { check_spelling(file, text, column) }

  options = csv.RecordOptions { allow_missing: optional_columns, trim_cells: true }
  csv.decode<T>(text, ',', options) catch e { fail refusal("{file}: {e}") }
}

// An optional column with a capital in its name would be ignored as an extra one.
fn check_spelling(file: Str, text: Str, column: Str) {
  reader = csv.named_reader(text, ',') catch e { fail refusal("{file}: {e}") }
  names = reader.names.map(name => Text(name.trim()))
  if names.has(column) { return }
  if names.first_where(name => name.equals_no_case_ascii(column)) is some(name) {
    fail refusal("{file}: the column {name} has to be named {column}")
  }
}
