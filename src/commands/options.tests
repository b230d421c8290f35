// Trying sourcing options on a projection, and the options that are refused.
import server/scenarios { write_file }
import ../main { with_both_months, with_files, with_january }
import ../samples { statements_header }
import ./steps {
  add_rows, expect_refused, load_month, output, replace_in, set_subassembly_rule, try_options,
  write_options, write_rows,
}

// Two years in which a Cart is exactly at its threshold, and only a Trike has a bell.
fn with_carts(scene: fn()) {
  with_files(() => {
    write_file("carts/parts.csv", "parent,part,quantity\nCart,axle,1\nCart,clip,1\nTrike,bell,1\n")
    write_rows("carts/prices.csv", [
      "part,supplier,price", "Cart,,100", "Trike,,10", "axle,A,25", "bell,B,1", "clip,B,0.01",
    ])
    write_rows("carts/statements.csv", [statements_header, "B-1,B,clip,US,2026-01-01,2027-12-31"])
    carts = `
      {"year": YEAR, "region": ["US"],
       "models": {"Cart": {"threshold": 75, "planned_units": 2},
                  "Trike": {"threshold": 50, "planned_units": 10}}}
      `
    for year in ["2026", "2027"] {
      write_file("rules.json", carts.replace("YEAR", year))
      _ = output("rules rules.json")
      load_month("{year}-01", ["{year}-01-05,Cart,1", "{year}-01-05,Trike,1"], like: "carts")
    }

    scene()
  })
}

test "after the example's February, the pump can only be bought abroad from late November"
    with scenarios {
  with_both_months(() => {
    expect output(try_options) == """
      Sedan in 2026, with a threshold of 75.00%

        Still to build: 10,000 over 306 days, like those of 2026-02

        At the year's end           Value        Regional   Share            Room  Result  Meets if held until
        As things stand    240,000,000.00  181,800,000.00  75.75%    1,800,000.00  meets
        pump abroad        239,750,000.00  168,600,000.00  70.32%  -11,212,500.00  SHORT   2026-11-20
        local gearbox      241,803,921.56  201,643,137.25  83.39%   20,290,196.08  meets
        dearer turbo       240,629,084.96  171,015,686.27  71.07%   -9,456,127.45  SHORT   2026-11-19
        swap               240,000,000.00  185,573,856.20  77.32%    5,573,856.20  meets

        Subassemblies that change status:
        Option        Subassembly  From        Status
        pump abroad   engine       2026-03-01  not originating
        dearer turbo  engine       2026-04-01  not originating
        swap          engine       2026-03-01  not originating
      """
  })
}

test "options begin on any date, and a later row takes the place of an earlier one" with scenarios {
  with_both_months(() => {
    _ = output("withdraw FL-9 --reason audit")
    write_options([
      "stopgap,pump,2026-06-01,CN,110.00",
      "new pump,pump,2026-04-01,CA,",
      "stopgap,pump,2026-01-01,US,150.00",
      "next year,gearbox,2027-01-01,US,",
    ])
    expect output(try_options) == """
      Sedan in 2026, with a threshold of 75.00%

        Still to build: 10,000 over 306 days, like those of 2026-02

        At the year's end           Value        Regional   Share            Room  Result  Meets if held until
        As things stand    240,000,000.00  165,960,000.00  69.15%  -14,040,000.00  SHORT
        stopgap            240,020,261.43  170,018,823.52  70.83%   -9,996,372.56  SHORT   never
        new pump           240,000,000.00  177,822,745.09  74.09%   -2,177,254.91  SHORT   never
        next year          240,000,000.00  165,960,000.00  69.15%  -14,040,000.00  SHORT   never

        Subassemblies that change status:
        Option    Subassembly  From        Status
        stopgap   engine       2026-03-01  originating
        new pump  engine       2026-04-01  originating
      """
  })
}

test "a later row can give what an earlier one left empty" with scenarios {
  with_both_months(() => {
    write_options([
      "price first,pump,2026-03-01,,100.00",
      "price first,pump,2026-04-01,CN,100.00",
      "move first,pump,2026-04-01,CN,100.00",
      "move first,pump,2026-03-01,CN,",
      "stopgap,pump,2026-01-01,CN,150.00",
      "stopgap,pump,2026-06-01,MX,110.00",
      "stopgap,turbo,2026-09-01,,790.00",
      "next year,gearbox,2027-01-01,US,",
    ])
    expect output(try_options) == """
      Sedan in 2026, with a threshold of 75.00%

        Still to build: 10,000 over 306 days, like those of 2026-02

        At the year's end           Value        Regional   Share            Room  Result  Meets if held until
        As things stand    240,000,000.00  181,800,000.00  75.75%    1,800,000.00  meets
        price first        239,800,000.00  169,916,993.46  70.85%   -9,933,006.54  SHORT   2026-11-20
        move first         239,820,261.43  168,600,000.00  70.30%  -11,265,196.08  SHORT   2026-11-20
        stopgap            239,980,392.15  177,721,568.62  74.05%   -2,263,725.50  SHORT   2026-04-22
        next year          240,000,000.00  181,800,000.00  75.75%    1,800,000.00  meets

        Subassemblies that change status:
        Option       Subassembly  From        Status
        price first  engine       2026-04-01  not originating
        move first   engine       2026-03-01  not originating
        stopgap      engine       2026-03-01  not originating
      """
  })
}

test "a free part can be given a price, which can leave its subassembly short" with scenarios {
  with_january(() => {
    set_subassembly_rule("kit", threshold: 50)
    add_rows("feb/parts.csv", ["Sedan,kit,1", "kit,tag,2"])
    add_rows("feb/prices.csv", ["tag,Ace,0"])
    _ = output("rules rules.json --reason kit")
    _ = output("load 2026-02 feb")
    write_options(["unstated,tag,2026-01-01,,5.00", "local,tag,2026-01-01,US,5.00"])
    expect output(try_options).lines()[5..] == [
      "  As things stand    400,000.00  320,000.00  80.00%  20,000.00  meets",
      "  unstated           402,000.00  320,000.00  79.60%  18,500.00  meets",
      "  local              402,000.00  322,000.00  80.09%  20,500.00  meets",
      "",
      "  Subassemblies that change status:",
      "  Option    Subassembly  From        Status",
      "  unstated  kit          2026-03-01  not originating",
    ]
  })
}

test "an option can miss by a cent, or be for a model that's hidden" with scenarios {
  with_carts(() => {
    write_file("options.csv", "option,part,from,country\n")
    add_rows("options.csv", ["clip,clip,2026-12-31,CN", "bell,bell,2026-02-01,US"])
    expect output("{try_options} --year 2026 --model Cart") == """
      Cart in 2026, with a threshold of 75.00%

        Still to build: 1 over 334 days, like those of 2026-01

        At the year's end   Value  Regional   Share   Room  Result  Meets if held until
        As things stand    200.00    150.00  75.00%   0.00  meets
        clip               200.00    149.99  74.99%  -0.01  SHORT   never
        bell               200.00    150.00  75.00%   0.00  meets
      """
  })
}

test "an option's new price can't undo its move" with scenarios {
  rows = each(
    ["abroad,pump,2026-03-01,CN,", "abroad,pump,2026-04-01,,100"],
    ["abroad,pump,2026-04-01,,100", "abroad,pump,2026-01-01,CN,150"],
  )
  with_both_months(() => {
    write_options(rows)
    expect_refused(
      try_options,
      "option abroad: pump needs a country on 2026-04-01, since an earlier row gives one",
    )
  })
}

test "an option is refused if it takes a projected model past the limit on a month" with scenarios {
  with_carts(() => {
    // The Trike has 9.00 of own work, and its bell is only this dear for a day.
    write_options(["gold,bell,2027-06-01,,999999999999991.00", "gold,bell,2027-06-02,US,1.00"])
    expect output(try_options).contains("  gold  ")
    replace_in("options.csv", "991.00", "991.01")
    expect_refused(
      try_options,
      "option gold: on 2027-06-01, the vehicles of 2027-01 would be worth too much to count",
    )
    expect output("{try_options} --model Cart").contains("  gold  ")

    // That day isn't to come once its month is loaded.
    load_month("2027-06", production: [], like: "carts")
    expect output(try_options).contains("  gold  ")
  })
}

test "the limit is on all of the basis month's vehicles together" with scenarios {
  with_january(() => {
    write_options(["gold,pump,2026-12-31,,9999999999010.00"])
    expect output(try_options).contains("  gold  ")
    replace_in("options.csv", "010.00", "010.01")
    expect_refused(
      try_options,
      "option gold: on 2026-12-31, the vehicles of 2026-01 would be worth too much to count",
    )
  })
}

test "an option is refused unless its parts are bought for a basis month's vehicles"
    with scenarios {
  part = each("engine", "Sedan", "pomp", "spare", "decal")
  with_january(() => {
    // The decal is only in a month that's too small to be the basis.
    write_file("feb/production.csv", "date,model,units\n2026-02-05,Sedan,9\n")
    add_rows("feb/parts.csv", ["Sedan,decal,1"])
    add_rows("feb/prices.csv", ["decal,Ace,1"])
    add_rows("jan/prices.csv", ["spare,Ace,1"])
    _ = output("load 2026-01 jan --reason spares")
    _ = output("load 2026-02 feb")
    write_options(["fine,pump,2026-03-01,CN,", "buy in,{part},2026-03-01,JP,4500.00"])
    expect_refused(
      try_options,
      "option buy in: no model buys {part} for its basis month's vehicles",
    )
  })
}

test "options that can't be read refuse the whole command" with scenarios {
  with_january(() => {
    expect_refused(try_options, "options.csv: no such file or folder")
    write_file("options.csv", "")
    expect_refused(try_options, "options.csv: it has no header row")
    write_options(["bid,pump,2026-03-01,CN,", "bid,pump,2026-03-01,,95.00"])
    expect_refused(try_options, "option bid: pump has two rows for 2026-03-01")
  })
}
