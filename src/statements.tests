import ./input { Refusal }
import ./samples { add_statements, register_of, statements_header }

const mexican_chip = "S1,Fab,chip,MX,2026-01-10,2026-01-20\n"

fn january(day: Int) -> Date { Date.of(2026, 1, day) else panic("January has that day") }

fn Register.in_january(self, supplier: Str, part: Str, days: [Int]) -> List<Origin> {
  @origins(supplier, part, ["US", "MX"], days.map(january))
}

test "a statement covers its first and last days, and none outside them" {
  expect register_of(mexican_chip).in_january("Fab", "chip", [9, 10, 20, 21])
    == [:unstated, :regional, :regional, :unstated]
}

test "a statement covers only its own supplier and part" {
  register = register_of(mexican_chip)
  expect register.in_january("Other", "chip", [15]) == [:unstated]
  expect register.in_january("Fab", "wire", [15]) == [:unstated]
}

test "where statements disagree, the part is foreign until that one is withdrawn" {
  var register = register_of(mexican_chip + "S2,Fab,chip,TW,2026-01-20,2026-01-25\n")
  expect register.in_january("Fab", "chip", [19, 20, 21]) == [:regional, :foreign, :foreign]
  register.withdraw("S2")
  expect register.in_january("Fab", "chip", [19, 20, 21]) == [:regional, :regional, :unstated]
}

test "a withdrawn statement covers none of its parts, even if it's loaded again" {
  var register = register_of(mexican_chip)
  register.withdraw("S1")
  add_statements(edit register, mexican_chip + "S1,Fab,wire,MX,2026-01-10,2026-01-20\n")
  expect register.in_january("Fab", each("chip", "wire"), [15]) == [:unstated]
}

test "an ended statement covers its last day and none after, even for a part that's added later" {
  var register = register_of(mexican_chip)
  register.end("S1", january(15))
  add_statements(edit register, mexican_chip + "S1,Fab,wire,MX,2026-01-10,2026-01-20\n")
  expect register.in_january("Fab", each("chip", "wire"), [9, 10, 15, 16])
    == [:unstated, :regional, :regional, :unstated]
}

test "a part whose cover would start after the last day gets none" {
  (last, origin) = each((9, Origin.unstated), (10, Origin.regional))
  var register = register_of(mexican_chip)
  register.end("S1", january(last))
  expect register.in_january("Fab", "chip", [9, 10, 11]) == [:unstated, origin, :unstated]
}

test "ending a statement again replaces its last day, with an earlier or a later one" {
  var register = register_of(mexican_chip)
  register.end("S1", january(each(1, 12, 18, 31)))
  register.end("S1", january(15))
  expect register.in_january("Fab", "chip", [15, 16]) == [:regional, :unstated]
}

test "an end doesn't cover a part for longer than its supplier said" {
  var register = register_of(mexican_chip + "S1,Fab,wire,MX,2026-01-10,2026-01-31\n")
  register.end("S1", january(25))
  expect register.in_january("Fab", "chip", [20, 21]) == [:regional, :unstated]
  expect register.in_january("Fab", "wire", [25, 26]) == [:regional, :unstated]
}

test "a statement from outside the region overrules another only until it ends" {
  var register = register_of(mexican_chip + "S2,Fab,chip,TW,2026-01-01,2026-01-31\n")
  register.end("S2", january(15))
  expect register.in_january("Fab", "chip", [15, 16, 21]) == [:foreign, :regional, :unstated]
}

test "an id can't be given a second meaning" {
  expect register_of(mexican_chip + "S1,Fab,chip,MX,2026-01-10,2026-01-21\n") fails Refusal {
    message: "statement S1 says two things of chip; give the new one its own id",
  }

  expect register_of(mexican_chip + "S1,Other,wire,MX,2026-01-10,2026-01-20\n") fails Refusal {
    message: "statement S1 is from both Fab and Other",
  }
}

table BadRow  | row: Str                                    | problem: Str {
  country     | "S1,Fab,chip,mx,2026-01-10,2026-01-20"      | "country: must be a code of two capitals, such as MX"
  backward    | "S1,Fab,chip,MX,2026-01-21,2026-01-20"      | "`from` is after `to`"
  no_such_day | "S1,Fab,chip,MX,2026-02-30,2026-03-20"      | "from: must be a date, such as 2026-01-02"
  blank       | "S1, ,chip,MX,2026-01-10,2026-01-20"        | "supplier: can't be blank"
  escape      | "S1,F\u{1b}b,chip,MX,2026-01-10,2026-01-20" | "supplier: can't hold control characters"
}

test "a bad row is refused with its place" {
  bad = each(BadRow.all)
  expect parse("s.csv", "{statements_header}\n{bad.row}") fails Refusal {
    message: "s.csv: {bad.problem}, on line 2",
  }
}

expect parse("s.csv", "\n") fails Refusal { message: "s.csv: it has no header row" }
