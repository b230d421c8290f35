// These tests run the real main on a simulated machine.
import io
import server/scenarios {
  CommandResult, check_all_or_nothing, check_concurrent, read_file, run_command, write_file,
}
import ./samples { parts_csv, prices_csv, production_csv, rules_json, statements_csv }
import ./commands/steps {
  add_model_to_rules, add_rows, expect_refused, file_text, load_month, output, replace_in,
  set_price, set_subassembly_rule, try_options, write_options, write_rows,
}

const example = embed "../example/"

// Only the first of these changes anything that was built in January.
pub const late_statements = """
  statement,supplier,part,country,from,to
  S-chip,Fab,chip,US,2026-01-15,2026-01-31
  S-idle,Fab,chip,US,2026-01-11,2026-01-14
  S-again,Comfy,seat,US,2026-01-01,2026-12-31
  """

// The machine has the files of the small carmaker in samples.tests, and no ledger yet.
pub fn with_files(scene: fn()) {
  files: [(Str, [u8])] = [
    ("rules.json", rules_json),
    ("jan/production.csv", production_csv),
    ("jan/parts.csv", parts_csv),
    ("jan/prices.csv", prices_csv),
    ("jan/statements.csv", statements_csv),
    ("late.csv", late_statements),
    ("feb/production.csv", "date,model,units\n2026-02-05,Sedan,100\n"),
    ("feb/parts.csv", parts_csv),
    ("feb/prices.csv", prices_csv),
  ]

  scenarios.run(main, autostart: false, files: files, scene)
}

// The same, with the rules and January on file.
pub fn with_january(scene: fn()) {
  with_files(() => {
    _ = output("rules rules.json")
    _ = output("load 2026-01 jan")
    scene()
  })
}

// The machine has the example's files, and a ledger with its rules.
pub fn with_example(scene: fn()) {
  with_files(() => {
    for (name, contents) in example { write_file(name, contents) }
    _ = output("rules rules.json")
    scene()
  })
}

pub fn load_both_months() {
  _ = output("load 2026-01 2026-01")
  _ = output("load 2026-02 2026-02")
}

// The same, with the example's January and February loaded as they are.
pub fn with_both_months(scene: fn()) {
  with_example(() => {
    load_both_months()
    scene()
  })
}

test "only rules start a ledger, and it can be anywhere" with scenarios {
  with_files(() => {
    missing = "there's no ledger; start one with `regional rules`, or name one with --ledger"
    expect_refused("load 2026-01 jan", missing)
    expect output("--ledger other.json rules rules.json") == "#1 DATE Set the rules for 2026"
    expect_refused("history", missing)
    expect output("history --ledger other.json") == "#1 DATE Set the rules for 2026"
  })
}

test "after the example's January, the projection counts the seat as foreign from 15 February"
    with scenarios {
  with_example(() => {
    _ = output("load 2026-01 2026-01")
    expect output("project") == """
      Sedan in 2026, with a threshold of 75.00%

        Still to build: 11,000 over 334 days, like those of 2026-01

        At the year's end           Value        Regional   Share          Room  Result  Meets if held until
        As things stand    240,000,000.00  181,753,293.41  75.73%  1,753,293.41  meets
      """
    expect_refused("project --model Coupe", "Coupe isn't a model in the rules for 2026")
    expect_refused(
      "project --year 2027",
      "there are no rules for 2027; add them with `regional rules`",
    )
  })
}

test "after the example's February, the pump can only be bought abroad from late November"
    with scenarios {
  with_both_months(() => {
    expect output(try_options) == """
      Sedan in 2026, with a threshold of 75.00%

        Still to build: 10,000 over 306 days, like those of 2026-02

        At the year's end           Value        Regional   Share            Room  Result  Meets if held until
        As things stand    240,000,000.00  181,800,000.00  75.75%    1,800,000.00  meets
        pump abroad        239,750,000.00  168,600,000.00  70.32%  -11,212,500.00  SHORT   2026-11-20
        local gearbox      241,803,921.56  201,643,137.25  83.39%   20,290,196.08  meets
        dearer turbo       240,629,084.96  171,015,686.27  71.07%   -9,456,127.45  SHORT   2026-11-19
        swap               240,000,000.00  185,573,856.20  77.32%    5,573,856.20  meets

        Subassemblies that change status:
        Option        Subassembly  From        Status
        pump abroad   engine       2026-03-01  not originating
        dearer turbo  engine       2026-04-01  not originating
        swap          engine       2026-03-01  not originating
      """
  })
}

test "options begin on any date, and a later row takes the place of an earlier one" with scenarios {
  with_both_months(() => {
    _ = output("withdraw FL-9 --reason audit")
    write_options([
      "stopgap,pump,2026-06-01,CN,110.00",
      "new pump,pump,2026-04-01,CA,",
      "stopgap,pump,2026-01-01,US,150.00",
      "next year,gearbox,2027-01-01,US,",
    ])
    expect output(try_options) == """
      Sedan in 2026, with a threshold of 75.00%

        Still to build: 10,000 over 306 days, like those of 2026-02

        At the year's end           Value        Regional   Share            Room  Result  Meets if held until
        As things stand    240,000,000.00  165,960,000.00  69.15%  -14,040,000.00  SHORT
        stopgap            240,020,261.43  170,018,823.52  70.83%   -9,996,372.56  SHORT   never
        new pump           240,000,000.00  177,822,745.09  74.09%   -2,177,254.91  SHORT   never
        next year          240,000,000.00  165,960,000.00  69.15%  -14,040,000.00  SHORT   never

        Subassemblies that change status:
        Option    Subassembly  From        Status
        stopgap   engine       2026-03-01  originating
        new pump  engine       2026-04-01  originating
      """
  })
}

test "an option's new price can't undo its move" with scenarios {
  rows = each(
    ["abroad,pump,2026-03-01,CN,", "abroad,pump,2026-04-01,,100"],
    ["abroad,pump,2026-04-01,,100", "abroad,pump,2026-01-01,CN,150"],
  )
  with_both_months(() => {
    write_options(rows)
    expect_refused(
      try_options,
      "option abroad: pump needs a country on 2026-04-01, since an earlier row gives one",
    )
  })
}

test "a later row can give what an earlier one left empty" with scenarios {
  with_both_months(() => {
    write_options([
      "price first,pump,2026-03-01,,100.00",
      "price first,pump,2026-04-01,CN,100.00",
      "move first,pump,2026-04-01,CN,100.00",
      "move first,pump,2026-03-01,CN,",
      "stopgap,pump,2026-01-01,CN,150.00",
      "stopgap,pump,2026-06-01,MX,110.00",
      "stopgap,turbo,2026-09-01,,790.00",
      "next year,gearbox,2027-01-01,US,",
    ])
    expect output(try_options) == """
      Sedan in 2026, with a threshold of 75.00%

        Still to build: 10,000 over 306 days, like those of 2026-02

        At the year's end           Value        Regional   Share            Room  Result  Meets if held until
        As things stand    240,000,000.00  181,800,000.00  75.75%    1,800,000.00  meets
        price first        239,800,000.00  169,916,993.46  70.85%   -9,933,006.54  SHORT   2026-11-20
        move first         239,820,261.43  168,600,000.00  70.30%  -11,265,196.08  SHORT   2026-11-20
        stopgap            239,980,392.15  177,721,568.62  74.05%   -2,263,725.50  SHORT   2026-04-22
        next year          240,000,000.00  181,800,000.00  75.75%    1,800,000.00  meets

        Subassemblies that change status:
        Option       Subassembly  From        Status
        price first  engine       2026-04-01  not originating
        move first   engine       2026-03-01  not originating
        stopgap      engine       2026-03-01  not originating
      """
  })
}

test "a free part can be given a price, which can leave its subassembly short" with scenarios {
  with_january(() => {
    set_subassembly_rule("kit", threshold: 50)
    add_rows("feb/parts.csv", ["Sedan,kit,1", "kit,tag,2"])
    add_rows("feb/prices.csv", ["tag,Ace,0"])
    _ = output("rules rules.json --reason kit")
    _ = output("load 2026-02 feb")
    write_options(["unstated,tag,2026-01-01,,5.00", "local,tag,2026-01-01,US,5.00"])
    expect output(try_options).lines()[5..] == [
      "  As things stand    400,000.00  320,000.00  80.00%  20,000.00  meets",
      "  unstated           402,000.00  320,000.00  79.60%  18,500.00  meets",
      "  local              402,000.00  322,000.00  80.09%  20,500.00  meets",
      "",
      "  Subassemblies that change status:",
      "  Option    Subassembly  From        Status",
      "  unstated  kit          2026-03-01  not originating",
    ]
  })
}

const van_rules = `
  {"year": 2028, "region": ["US", "MX"],
   "models": {"Van": {"threshold": 60, "planned_units": 1000},
              "Coupe": {"threshold": 60, "planned_units": 50},
              "Pickup": {"threshold": 60, "planned_units": 20}},
   "subassemblies": {"pack": {"threshold": 70, "roll_down": true}, "module": {"threshold": 50}}}
  `

// In a leap year, February is skipped and March is too small to be the basis.
fn with_vans(scene: fn()) {
  with_files(() => {
    write_file("rules.json", van_rules)
    write_file(
      "2028-01/parts.csv",
      """
        parent,part,quantity
        Pickup,bed,1
        Pickup,frame,1
        Van,frame,1
        Van,pack,1
        Van XL,Van,1
        Van XL,module,2
        module,board,1
        module,cell,10
        pack,case,1
        pack,module,4
        """,
    )
    write_file(
      "2028-01/prices.csv",
      """
        part,supplier,price
        Van,,12000
        pack,,5000
        bed,Steel,1000
        board,Fab,400.10
        case,Cast,500
        cell,Volt,55
        frame,Steel,4000
        """,
    )
    write_file(
      "2028-01/statements.csv",
      """
        statement,supplier,part,country,from,to
        ST-1,Steel,frame,US,2028-01-01,2028-10-15
        ST-1,Steel,bed,US,2028-01-01,2028-12-31
        VO-1,Volt,cell,US,2028-01-01,2028-12-31
        CA-1,Cast,case,MX,2028-01-01,2028-10-31
        """,
    )
    write_file(
      "2028-01/production.csv",
      """
        date,model,variant,units
        2028-01-10,Van,,70
        2028-01-20,Pickup,,20
        2028-01-20,Van,Van XL,33
        """,
    )
    _ = output("rules rules.json")
    _ = output("load 2028-01 2028-01")
    load_month("2028-03", ["2028-03-06,Van,10"], like: "2028-01")
    scene()
  })
}

test "only a model with vehicles still to build is projected, with all of its variants"
    with scenarios {
  with_vans(() => {
    write_options(["imported cells,cell,2028-02-15,KR,48.00", "imported bed,bed,2028-02-01,CN,"])
    expect output(try_options) == """
      Not loaded, so treated as still to come: 2028-02

      Coupe in 2028, with a threshold of 60.00%

        Nothing has been built.

      Pickup in 2028, with a threshold of 60.00%

        All 20 planned have been built. If more will be, raise planned_units in the rules.

      Van in 2028, with a threshold of 60.00%

        Still to build: 887 over 304 days, like those of 2028-01

        At the year's end          Value       Regional   Share          Room  Result  Meets if held until
        As things stand    12,602,713.92  11,704,042.86  92.86%  4,142,414.50  meets
        imported cells     12,327,837.97   6,958,147.72  56.44%   -438,555.07  SHORT   2028-04-14
        imported bed       12,602,713.92  11,704,042.86  92.86%  4,142,414.50  meets

        Subassemblies that change status:
        Option          Subassembly  From        Status
        imported cells  module       2028-02-15  not originating
        imported cells  pack         2028-02-15  not originating
      """
  })
}

// Two years in which a Cart is exactly at its threshold, and only a Trike has a bell.
fn with_carts(scene: fn()) {
  with_files(() => {
    write_rows("carts/parts.csv", [
      "parent,part,quantity", "Cart,axle,1", "Cart,clip,1", "Trike,bell,1",
    ])
    write_rows("carts/prices.csv", ["part,supplier,price", "Cart,,100", "Trike,,10"])
    add_rows("carts/prices.csv", ["axle,A,25", "bell,B,1", "clip,B,0.01"])
    write_rows("carts/statements.csv", [
      "statement,supplier,part,country,from,to",
      "B-1,B,clip,US,2026-01-01,2027-12-31",
    ])
    carts = `
      {"year": YEAR, "region": ["US"],
       "models": {"Cart": {"threshold": 75, "planned_units": 2},
                  "Trike": {"threshold": 50, "planned_units": 10}}}
      `
    for year in ["2026", "2027"] {
      write_file("rules.json", carts.replace("YEAR", year))
      _ = output("rules rules.json")
      load_month("{year}-01", ["{year}-01-05,Cart,1", "{year}-01-05,Trike,1"], like: "carts")
    }

    scene()
  })
}

test "an option can miss by a cent, or be for a model that's hidden" with scenarios {
  with_carts(() => {
    write_file("options.csv", "option,part,from,country\n")
    add_rows("options.csv", ["clip,clip,2026-12-31,CN", "bell,bell,2026-02-01,US"])
    expect output("{try_options} --year 2026 --model Cart") == """
      Cart in 2026, with a threshold of 75.00%

        Still to build: 1 over 334 days, like those of 2026-01

        At the year's end   Value  Regional   Share   Room  Result  Meets if held until
        As things stand    200.00    150.00  75.00%   0.00  meets
        clip               200.00    149.99  74.99%  -0.01  SHORT   never
        bell               200.00    150.00  75.00%   0.00  meets
      """
  })
}

test "an option is refused if it takes a projected model past the limit on a month" with scenarios {
  with_carts(() => {
    // The Trike has 9.00 of own work, and its bell is only this dear for a day.
    write_options(["gold,bell,2027-06-01,,999999999999991.00", "gold,bell,2027-06-02,US,1.00"])
    expect output(try_options).contains("  gold  ")
    replace_in("options.csv", "991.00", "991.01")
    expect_refused(
      try_options,
      "option gold: on 2027-06-01, the vehicles of 2027-01 would be worth too much to count",
    )
    expect output("{try_options} --model Cart").contains("  gold  ")

    // That day isn't to come once its month is loaded.
    load_month("2027-06", production: [], like: "carts")
    expect output(try_options).contains("  gold  ")
  })
}

test "the limit is on all of the basis month's vehicles together" with scenarios {
  with_january(() => {
    write_options(["gold,pump,2026-12-31,,9999999999010.00"])
    expect output(try_options).contains("  gold  ")
    replace_in("options.csv", "010.00", "010.01")
    expect_refused(
      try_options,
      "option gold: on 2026-12-31, the vehicles of 2026-01 would be worth too much to count",
    )
  })
}

test "an option is refused unless its parts are bought for a basis month's vehicles"
    with scenarios {
  part = each("engine", "Sedan", "pomp", "spare", "decal")
  with_january(() => {
    // The decal is only in a month that's too small to be the basis.
    write_file("feb/production.csv", "date,model,units\n2026-02-05,Sedan,9\n")
    add_rows("feb/parts.csv", ["Sedan,decal,1"])
    add_rows("feb/prices.csv", ["decal,Ace,1"])
    add_rows("jan/prices.csv", ["spare,Ace,1"])
    _ = output("load 2026-01 jan --reason spares")
    _ = output("load 2026-02 feb")
    write_options(["fine,pump,2026-03-01,CN,", "buy in,{part},2026-03-01,JP,4500.00"])
    expect_refused(
      try_options,
      "option buy in: no model buys {part} for its basis month's vehicles",
    )
  })
}

test "projecting changes nothing on file" with scenarios {
  with_january(() => {
    write_options(["bid,pump,2026-01-01,CN,5.00"])
    before = (read_file("ledger.json"), io.list_names("."), output("report"))
    _ = output(try_options)
    expect (read_file("ledger.json"), io.list_names("."), output("report")) == before
  })
}

test "options that can't be read refuse the whole command" with scenarios {
  with_january(() => {
    expect_refused(try_options, "options.csv: no such file or folder")
    write_file("options.csv", "")
    expect_refused(try_options, "options.csv: it has no header row")
    write_options(["bid,pump,2026-03-01,CN,", "bid,pump,2026-03-01,,95.00"])
    expect_refused(try_options, "option bid: pump has two rows for 2026-03-01")
  })
}

test "a year that's complete isn't projected" with scenarios {
  with_january(() => {
    add_model_to_rules("Van")
    _ = output("rules rules.json --reason van")
    for month in 2..=12 {
      load_month("2026-{month.zero_pad(2)}", production: [], like: "feb")
    }

    write_options(["bid,pump,2026-03-01,CN,"])
    expect output(each("project", try_options)) == """
      Sedan in 2026, with a threshold of 75.00%

        All twelve months are loaded, so that's the year's result.

      Van in 2026, with a threshold of 75.00%

        Nothing has been built.
      """
  })
}

// A ledger with each kind of entry that there was before `end`, and what the program then printed.
const old_ledger = embed "../test/old_ledger/"

test "a ledger from before statements could be ended gives the same answers" with scenarios {
  command = each("history", "report", "project")
  with_files(() => {
    for (name, contents) in old_ledger { write_file(name, contents) }
    expect run_command(command)
      == CommandResult { exit_code: 0, stdout: file_text("{command}.txt") }
  })
}

// A ledger from when these were accepted, and what the program then printed. January's gearbox
// contains itself, February's LX is both a Sedan and a Truck, and CO-3 is ended after its `to`.
const ledger_with_mistakes = embed "../test/ledger_with_mistakes/"

fn with_mistakes_on_file(scene: fn()) {
  with_example(() => {
    for (name, contents) in ledger_with_mistakes { write_file(name, contents) }
    scene()
  })
}

test "a ledger that holds what's now refused gives the same answers" with scenarios {
  command = each("history", "report", "project")
  with_mistakes_on_file(() => {
    expect run_command(command)
      == CommandResult { exit_code: 0, stdout: file_text("{command}.txt") }
  })
}

test "a ledger that holds what's now refused can be revised" with scenarios {
  command = each(
    "withdraw CO-3 --reason audit",
    "end CO-3 2026-01-20 --reason moved",
    "statements late.csv",
    "rules rules.json --reason ruling",
  )
  with_mistakes_on_file(() => {
    add_rows("late.csv", ["FA-1,Fab,controller,US,2026-01-01,2026-12-31"])
    add_model_to_rules("Truck")
    set_subassembly_rule("engine", threshold: 80)
    printed = output(command)
    for month in ["2026-01", "2026-02"] { expect printed.contains("{month} Sedan is revised") }
  })
}

test "a variant that's on file for two models is revised for both" with scenarios {
  with_mistakes_on_file(() => {
    expect output("end PW-1 2026-01-31 --reason 'the press shop closed'") == """
      Statement PW-1 now ends on 2026-01-31.
        2026-02 Sedan is revised, because of the ending of PW-1 on 2026-01-31
          was 88.12% (14,100,000.00 of 16,000,000.00, 500 built)
          now 31.87% (5,100,000.00 of 16,000,000.00, 500 built)
        2026-02 Truck is revised, because of the ending of PW-1 on 2026-01-31
          was 84.37% (2,700,000.00 of 3,200,000.00, 100 built)
          now 28.12% (900,000.00 of 3,200,000.00, 100 built)
      """
  })
}

test "a ledger that holds what's now refused can be corrected, a month at a time" with scenarios {
  corrections = [("2026-01", "now 81.00%"), ("2026-02", "now 78.00%")]
  first = each(0, 1)
  with_mistakes_on_file(() => {
    for (month, share) in [corrections[first], corrections[1 - first]] {
      expect output("load {month} {month} --reason typo").contains(share)
    }

    expect output("report").contains("Running share: 79.50%")
  })
}

test "a damaged ledger is left as it is" with scenarios {
  with_files(() => {
    write_file("ledger.json", `{"journal":{"entries":[`)
    expect_refused("rules rules.json", "the ledger can't be read: must be JSON, but ends too soon")
  })
}

test "evidence that's been edited in the ledger isn't blamed on the next statement" with scenarios {
  with_january(() => {
    saved = read_file("ledger.json") else panic("January was saved")
    write_file("ledger.json", saved.replace(`"units":60`, `"units":61`))
    command = each("statements late.csv", "report")
    expect_refused(command, "the ledger can't be read: it's been damaged or edited")
  })
}

table Concurrent | arguments: Str {
  load           | "load 2026-02 feb"
  add            | "statements late.csv"
  withdraw       | "withdraw S-pump --reason audit"
  end            | "end S-pump 2026-01-15 --reason moved"
  history        | "history"
  project        | "project"
}

test "two commands at once act as if one ran after the other" with scenarios {
  first = each(Concurrent.all)
  second = each(Concurrent.all)
  with_january(() => check_concurrent(first.arguments, second.arguments, reads: ["history"]))
}

// Each of these revises January, once `with_revisions_ready` has changed the files.
const revising_commands = [
  "withdraw S-pump --reason audit",
  "end S-seat 2026-01-15 --reason moved",
  "end S-seat 2026-01-05 --reason 'brought forward'",
  "statements late.csv",
  "rules rules.json --reason ruling",
  "load 2026-01 jan --reason invoices",
  "load 2026-02 feb",
]

fn with_revisions_ready(scene: fn()) {
  with_january(() => {
    set_subassembly_rule("engine", threshold: 80)
    set_price("jan", "Sedan", "1100.00")
    write_file("feb/statements.csv", late_statements)
    scene()
  })
}

// What's under the entries' headings.
fn indented(page: Str) -> Text {
  page.lines().filter(line => line.starts_with(" ")).join("\n")
}

test "every command prints just the revisions that it adds to the history" with scenarios {
  commands = [each(revising_commands), each(revising_commands)]
  with_revisions_ready(() => {
    for at, command in commands {
      before = output("history")
      printed = output(command)
      expect indented(printed) == indented(output("history").trim_prefix(before))
      expect at > 0 or printed.contains("2026-01 Sedan is revised")
    }
  })
}

test "whatever fails, a load or a revision is saved whole or not at all" with scenarios {
  command = each(revising_commands)
  with_revisions_ready(() => check_all_or_nothing(command, reads: ["history"]))
}
