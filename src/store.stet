// The ledger's file. It's replaced whole, so a command is saved entirely or not at all.
import codec
import io
import json { Json }
import sha256
import ./input { refusal }
import ./journal { Journal }
import ./ledger { Ledger }

// If the evidence were damaged or edited, its figures would no longer follow from it, and the next
// event would be blamed for the difference. So the journal is saved with its checksum.
data Sealed { sha256: Text, journal: json.RawJson }

Sealed is Json { is_saved = true }

fn checksum(journal: json.RawJson) -> Text { codec.hex(sha256.sha256(journal.text())) }

fn encode(ledger: Ledger) -> List<u8> {
  journal = json.encode_raw(ledger.journal)
  json.encode(Sealed { sha256: checksum(journal), journal }).into_bytes()
}

fn decode(saved: [u8]) -> Ledger {
  sealed = json.decode_saved<Sealed>(saved) catch e { fail unreadable("{e}") }
  if sealed.sha256 != checksum(sealed.journal) { fail unreadable("it's been damaged or edited") }
  Ledger.new(json.decode_saved<Journal>(sealed.journal.text()) catch e { fail unreadable("{e}") })
}

fn unreadable(why: Str) -> input.Refusal { refusal("the ledger can't be read: {why}") }

fn no_ledger() -> input.Refusal {
  refusal("there's no ledger; start one with `regional rules`, or name one with --ledger")
}

pub fn read(path: Path) -> Ledger {
  decode(io.read(path) catch io.Error { reason: :missing, .. } { fail no_ledger() })
}

// Other runs wait their turn. `edit_ledger` returns what to print once the change is saved.
pub fn change<T: Owned>(
  path: Path,
  may_create: Bool,
  edit_ledger: readonly fn(edit Ledger) -> T fails input.Refusal,
) -> T {
  var output: T? = none
  io.update(path, saved => {
    if saved is none and not may_create { fail no_ledger() }
    var ledger = if saved is some(bytes) { decode(bytes) } else { Ledger.new(Journal.new()) }
    output = edit_ledger(edit ledger)
    encode(ledger)
  })

  output else panic("an update that succeeds has made the change")
}
