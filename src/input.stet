// What all of the analysts' files have in common, and the way to refuse one.
import csv

// The command can't be carried out, and has changed nothing.
pub data Refusal { message: Text }

pub fn refusal(message: Str) -> Refusal { Refusal { message } }

// A name or a reason. It's safe to print.
pub type Label = Text
  where not it.is_blank(), "can't be blank", is_printable(it), "can't hold control characters"

fn is_printable(text: Str) -> Bool {
  for char in text.chars {
    if char.is_unsafe_to_print() or char == '\t' or char == '\n' { return false }
  }

  true
}

pub type Country = Text
  where it.size == 2 and it.bytes.all(byte => byte is 'A'..='Z'),
    "must be a code of two capitals, such as MX"

// Reads a CSV file's rows. `file` is its name, for messages.
pub fn rows<T: csv.Csv + Owned>(file: Str, text: Str, optional_columns: [Str] = []) -> List<T> {
  // An export that failed often leaves an empty file, which mustn't pass for one with no rows.
  if text.trim_prefix("\u{feff}").is_blank() { fail refusal("{file}: it has no header row") }

  options = csv.RecordOptions { allow_missing: optional_columns, trim_cells: true }
  csv.decode<T>(text, ',', options) catch e { fail refusal("{file}: {e}") }
}
