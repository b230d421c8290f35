// Projecting the year's end: which models are projected, and from what.
import io
import server/scenarios { read_file, write_file }
import ../main { with_example, with_files, with_january }
import ./steps {
  add_model_to_rules, expect_refused, load_month, output, try_options, write_options,
}

const van_rules = `
  {"year": 2028, "region": ["US", "MX"],
   "models": {"Van": {"threshold": 60, "planned_units": 1000},
              "Coupe": {"threshold": 60, "planned_units": 50},
              "Pickup": {"threshold": 60, "planned_units": 20}},
   "subassemblies": {"pack": {"threshold": 70, "roll_down": true}, "module": {"threshold": 50}}}
  `

// In a leap year, February is skipped and March is too small to be the basis.
fn with_vans(scene: fn()) {
  with_files(() => {
    write_file("rules.json", van_rules)
    write_file(
      "2028-01/parts.csv",
      """
        parent,part,quantity
        Pickup,bed,1
        Pickup,frame,1
        Van,frame,1
        Van,pack,1
        Van XL,Van,1
        Van XL,module,2
        module,board,1
        module,cell,10
        pack,case,1
        pack,module,4
        """,
    )
    write_file(
      "2028-01/prices.csv",
      """
        part,supplier,price
        Van,,12000
        pack,,5000
        bed,Steel,1000
        board,Fab,400.10
        case,Cast,500
        cell,Volt,55
        frame,Steel,4000
        """,
    )
    write_file(
      "2028-01/statements.csv",
      """
        statement,supplier,part,country,from,to
        ST-1,Steel,frame,US,2028-01-01,2028-10-15
        ST-1,Steel,bed,US,2028-01-01,2028-12-31
        VO-1,Volt,cell,US,2028-01-01,2028-12-31
        CA-1,Cast,case,MX,2028-01-01,2028-10-31
        """,
    )
    write_file(
      "2028-01/production.csv",
      """
        date,model,variant,units
        2028-01-10,Van,,70
        2028-01-20,Pickup,,20
        2028-01-20,Van,Van XL,33
        """,
    )
    _ = output("rules rules.json")
    _ = output("load 2028-01 2028-01")
    load_month("2028-03", ["2028-03-06,Van,10"], like: "2028-01")
    scene()
  })
}

test "after the example's January, the projection counts the seat as foreign from 15 February"
    with scenarios {
  with_example(() => {
    _ = output("load 2026-01 2026-01")
    expect output("project") == """
      Sedan in 2026, with a threshold of 75.00%

        Still to build: 11,000 over 334 days, like those of 2026-01

        At the year's end           Value        Regional   Share          Room  Result  Meets if held until
        As things stand    240,000,000.00  181,753,293.41  75.73%  1,753,293.41  meets
      """
    expect_refused("project --model Coupe", "Coupe isn't a model in the rules for 2026")
    expect_refused(
      "project --year 2027",
      "there are no rules for 2027; add them with `regional rules`",
    )
  })
}

test "only a model with vehicles still to build is projected, with all of its variants"
    with scenarios {
  with_vans(() => {
    write_options(["imported cells,cell,2028-02-15,KR,48.00", "imported bed,bed,2028-02-01,CN,"])
    expect output(try_options) == """
      Not loaded, so treated as still to come: 2028-02

      Coupe in 2028, with a threshold of 60.00%

        Nothing has been built.

      Pickup in 2028, with a threshold of 60.00%

        All 20 planned have been built. If more will be, raise planned_units in the rules.

      Van in 2028, with a threshold of 60.00%

        Still to build: 887 over 304 days, like those of 2028-01

        At the year's end          Value       Regional   Share          Room  Result  Meets if held until
        As things stand    12,602,713.92  11,704,042.86  92.86%  4,142,414.50  meets
        imported cells     12,327,837.97   6,958,147.72  56.44%   -438,555.07  SHORT   2028-04-14
        imported bed       12,602,713.92  11,704,042.86  92.86%  4,142,414.50  meets

        Subassemblies that change status:
        Option          Subassembly  From        Status
        imported cells  module       2028-02-15  not originating
        imported cells  pack         2028-02-15  not originating
      """
  })
}

test "a year that's complete isn't projected" with scenarios {
  with_january(() => {
    add_model_to_rules("Van")
    _ = output("rules rules.json --reason van")
    for month in 2..=12 {
      load_month("2026-{month.zero_pad(2)}", production: [], like: "feb")
    }

    write_options(["bid,pump,2026-03-01,CN,"])
    expect output(each("project", try_options)) == """
      Sedan in 2026, with a threshold of 75.00%

        All twelve months are loaded, so that's the year's result.

      Van in 2026, with a threshold of 75.00%

        Nothing has been built.
      """
  })
}

test "projecting changes nothing on file" with scenarios {
  with_january(() => {
    write_options(["bid,pump,2026-01-01,CN,5.00"])
    before = (read_file("ledger.json"), io.list_names("."), output("report"))
    _ = output(try_options)
    expect (read_file("ledger.json"), io.list_names("."), output("report")) == before
  })
}
