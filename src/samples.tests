// The small carmaker that most tests use.
import time { YearMonth }
import ./evidence { Evidence }
import ./intake
import ./rules { Rules }
import ./statements { Register }

pub const rules_json = `
  {"year": 2026, "region": ["US", "MX"],
   "models": {"Sedan": {"threshold": 75, "planned_units": 400}},
   "subassemblies": {"engine": {"threshold": 75}}}
  `

// A Sedan is worth 1,000, of which 200 is the work on it. Its engine is worth 400, with 100 of
// work.
pub const parts_csv = """
  parent,part,quantity
  Sedan,engine,1
  Sedan,seat,4
  Sedan,chip,2
  engine,block,1
  engine,pump,1
  engine,chip,1
  """

pub const prices_csv = """
  part,supplier,price
  Sedan,,1000.00
  engine,,400.00
  block,Foundry,190.00
  pump,Flow,10.00
  chip,Fab,100.00
  seat,Comfy,50.00
  """

pub const statements_header = "statement,supplier,part,country,from,to"

// With these the engine is at exactly 75%, and only the Sedan's own two chips are foreign.
pub const statement_rows = """
  S-block,Foundry,block,US,2026-01-01,2026-12-31
  S-pump,Flow,pump,MX,2026-01-01,2026-12-31
  S-seat,Comfy,seat,MX,2026-01-01,2026-12-31
  """

pub const statements_csv: Text = "{statements_header}\n{statement_rows}"

pub const january = YearMonth { year: 2026, month: 1 }
pub const production_csv = "date,model,units\n2026-01-10,Sedan,60\n2026-01-20,Sedan,40\n"

pub fn year_rules() -> Rules { rules.parse("rules.json", rules_json) }

pub fn january_evidence() -> Evidence {
  intake.parse(january, production_csv, parts_csv, prices_csv)
}

// `rows` are those of a statements file, without its header.
pub fn add_statements(edit register: Register, rows: Str) {
  for each in statements.parse("s.csv", "{statements_header}\n{rows}") { _ = register.add(each) }
}

pub fn register_of(rows: Str) -> Register {
  var register = Register.new()
  add_statements(edit register, rows)
  register
}
