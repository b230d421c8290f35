// The ledger's file. It's replaced whole, so a command is saved entirely or not at all.
import io
import json
import ./input { refusal }
import ./journal { Journal }
import ./ledger { Ledger }

fn decode(saved: [u8]) -> Ledger {
  journal = json.decode_saved<Journal>(saved) catch e {
    fail refusal("the ledger can't be read: {e}")
  }

  Ledger.new(journal)
}

fn no_ledger() -> input.Refusal {
  refusal("there's no ledger; start one with `regional rules`, or name one with --ledger")
}

pub fn read(path: Path) -> Ledger {
  decode(io.read(path) catch io.Error { reason: :missing, .. } { fail no_ledger() })
}

// Other runs wait their turn. `edit_ledger` returns what to print once the change is saved.
pub fn change(
  path: Path,
  may_create: Bool,
  edit_ledger: readonly fn(edit Ledger) -> Text fails input.Refusal,
) -> Text {
  var output = ""
  io.update(path, saved => {
    if saved is none and not may_create { fail no_ledger() }
    var ledger = if saved is some(bytes) { decode(bytes) } else { Ledger.new(Journal.new()) }
    output = edit_ledger(edit ledger)
    json.encode(ledger.journal).into_bytes()
  })

  output
}
