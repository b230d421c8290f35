import ./evidence { Evidence }
import ./intake
import ./samples { register_of, statement_rows }

// The sample's January is built on the 10th and the 20th. Its chips have no statement, and its
// engine is just originating, which it wouldn't be without the pump's.
fn causes_of(
  rows: Str,
  on_file: Str = statement_rows,
  loaded: Evidence = samples.january_evidence(),
) -> List<Text> {
  before = register_of(on_file)
  after = register_of("{on_file}\n{rows}")
  by_model(Month.new(loaded, samples.year_rules()), before, after, ["Sedan"])[0]
}

test "a new foreign statement is a cause only if it overrules a regional one" {
  added = """
    S-us,Fab,chip,US,2026-01-01,2026-01-31
    S-overrules,Fab,chip,TW,2026-01-20,2026-01-31
    S-alone,Flow,pump,TW,2026-01-01,2026-01-31
    """
  expect causes_of(added, on_file: "") == ["S-overrules", "S-us"]
}

test "a statement that's wholly overruled isn't a cause, and nor is the one that overrules it" {
  added = """
    S-a,Fab,chip,US,2026-01-01,2026-01-31
    S-b,Fab,chip,TW,2026-01-01,2026-01-31
    S-c,Comfy,seat,TW,2026-01-01,2026-01-31
    """
  expect causes_of(added) == ["S-c"]
}

test "of two statements that say the same thing, the first by id is named" {
  first = "S-a,Fab,chip,US,2026-01-01,2026-01-31"
  second = "S-b,Fab,chip,MX,2026-01-01,2026-01-31"
  expect causes_of(each("{first}\n{second}", "{second}\n{first}")) == ["S-a"]
}

test "a statement isn't named if one that's needed anyway covers its days" {
  added = """
    S-a,Fab,chip,US,2026-01-10,2026-01-10
    S-b,Fab,chip,US,2026-01-10,2026-01-20
    """
  expect causes_of(added) == ["S-b"]
}

test "a statement whose gain on one day is its loss on another isn't a cause" {
  // The 4 seats in each of 60 Sedans are worth what the 6 mats in each of 40 are.
  loaded = intake.parse(
    samples.january,
    samples.production_csv,
    samples.parts_csv + "\nSedan,mat,6",
    samples.prices_csv.replace("1000.00", "1300.00") + "\nmat,Comfy,50.00",
  )
  added = """
    S-even,Comfy,seat,TW,2026-01-10,2026-01-10
    S-even,Comfy,mat,MX,2026-01-20,2026-01-20
    S-us,Fab,chip,US,2026-01-01,2026-01-31
    """
  expect causes_of(added, loaded: loaded) == ["S-us"]
}

test "tipping a subassembly isn't a cause on a day when nothing that holds it was built" {
  loaded = intake.parse(
    samples.january,
    "date,model,variant,units\n2026-01-10,Sedan,Shell,60\n2026-01-20,Sedan,,40",
    samples.parts_csv + "\nShell,seat,4",
    samples.prices_csv,
  )
  added = """
    S-pump,Flow,pump,MX,2026-01-10,2026-01-10
    S-us,Fab,chip,US,2026-01-20,2026-01-20
    """
  expect causes_of(added, statement_rows.replace("S-pump,Flow", "S-other,Other"), loaded)
    == ["S-us"]
}
