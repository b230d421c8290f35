// The warnings about a month's parts lists and prices.
import server/scenarios { write_file }
import ../main { with_example, with_january }
import ../samples { parts_csv, prices_csv, rules_json }
import ./steps { add_model_to_rules, add_rows, output, replace_in, unchanged }

const unlisted = "Warning: these are priced, but in no parts list:"

test "a misspelled parent or rule gets a warning" with scenarios {
  with_january(() => {
    write_file("feb/parts.csv", parts_csv.replace("engine,chip", "engin,chip"))
    expect output("load 2026-02 feb").ends_with(
      "\nWarning: these parts lists aren't in any vehicle, so they aren't counted: engin"
    )
    write_file("rules.json", rules_json.replace("engine", "motor"))
    expect output("rules rules.json --reason rename")
      .ends_with("\nWarning: these subassemblies are in the rules, but have no parts list: motor")
  })
}

test "a model's parts list gets a warning if its variants don't include it" with scenarios {
  with_january(() => {
    write_file("feb/production.csv", "date,model,variant,units\n2026-02-05,Sedan,Sport,100\n")
    write_file("feb/parts.csv", parts_csv + "\nSport,seat,1")
    write_file("feb/prices.csv", prices_csv + "\nSport,,1050.00")
    expect output("load 2026-02 feb") == """
      #4 DATE Loaded 2026-02
        2026-02 Sedan: 100.00% (105,000.00 of 105,000.00, 100 built)
      Warning: these parts lists aren't in any vehicle, so they aren't counted: Sedan
      """
  })
}

test "a variant with 0 units doesn't silence the warning for its model's list" with scenarios {
  with_example(() => {
    write_file("2026-01/production.csv", "date,model,variant,units\n")
    add_rows("2026-01/production.csv", ["2026-01-12,Sedan,Sport,1000", "2026-01-12,Sedan,Base,0"])
    add_rows("2026-01/parts.csv", ["Sport,seat,1", "Base,Sedan,1"])
    add_rows("2026-01/prices.csv", ["Sport,,22000.00"])
    warning = "Warning: these parts lists aren't in any vehicle, so they aren't counted: Sedan"
    expect output("load 2026-01 2026-01").ends_with("1,000 built)\n{warning}")
    expect output(each("load 2026-01 2026-01", "rules rules.json")) == "{unchanged}\n{warning}"

    add_rows("2026-01/production.csv", ["2026-01-12,Sedan,,0"])
    expect not output("load 2026-01 2026-01 --reason meant").contains("Warning")
  })
}

test "a part that drops out of the parts lists gets a warning, which changes no figure"
    with scenarios {
  with_example(() => {
    replace_in("2026-01/parts.csv", "Sedan,gearbox,1\n", "")
    expect output("load 2026-01 2026-01").lines().last_items(2) == [
      "  2026-01 Sedan: 96.00% (19,200,000.00 of 20,000,000.00, 1,000 built)",
      "{unlisted} gearbox",
    ]
    expect output("load 2026-01 2026-01") == "{unchanged}\n{unlisted} gearbox"

    replace_in("rules.json", "engine", "motor")
    expect output("rules rules.json --reason rename").lines().last_items(2) == [
      "Warning: these subassemblies are in the rules, but have no parts list: motor",
      "{unlisted} gearbox",
    ]
  })
}

test "the ten dearest of the prices that are in no parts list are named" with scenarios {
  with_example(() => {
    replace_in("2026-01/prices.csv", "Sedan,,", "sedan,,")
    add_model_to_rules("Van")
    add_rows("2026-01/prices.csv", ["Van,,30000.00"])
    for letter in "jihgfedcba".chars { add_rows("2026-01/prices.csv", ["clip-{letter},Fab,0.05"]) }
    add_rows("2026-01/prices.csv", ["wheel,Fab,90.00"])
    _ = output("rules rules.json --reason van")
    _ = output("load 2026-01 2026-01")
    names = "sedan, wheel, clip-a, clip-b, clip-c, clip-d, clip-e, clip-f, clip-g, clip-h"
    expect output("load 2026-01 2026-01") == "{unchanged}\n{unlisted} {names} and 2 more"
  })
}
