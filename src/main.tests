// These tests run the real main on a simulated machine.
import io
import server/scenarios {
  CommandResult, check_all_or_nothing, check_concurrent, read_file, run_command, write_file,
}
import ./rules { ModelRule }
import ./samples { parts_csv, prices_csv, production_csv, rules_json, statements_csv }
import ./commands/steps {
  add_model_to_rules, add_rows, edit_rules, expect_refused, file_text, load_month, output,
  replace_in, set_price, set_sedan_plan, set_subassembly_rule, try_options, write_options,
  write_rows,
}

const example = embed "../example/"

// Only the first of these changes anything that was built in January.
pub const late_statements = """
  statement,supplier,part,country,from,to
  S-chip,Fab,chip,US,2026-01-15,2026-01-31
  S-idle,Fab,chip,US,2026-01-11,2026-01-14
  S-again,Comfy,seat,US,2026-01-01,2026-12-31
  """

// The machine has the files of the small carmaker in samples.tests, and no ledger yet.
pub fn with_files(scene: fn()) {
  files: [(Str, [u8])] = [
    ("rules.json", rules_json),
    ("jan/production.csv", production_csv),
    ("jan/parts.csv", parts_csv),
    ("jan/prices.csv", prices_csv),
    ("jan/statements.csv", statements_csv),
    ("late.csv", late_statements),
    ("feb/production.csv", "date,model,units\n2026-02-05,Sedan,100\n"),
    ("feb/parts.csv", parts_csv),
    ("feb/prices.csv", prices_csv),
  ]

  scenarios.run(main, autostart: false, files: files, scene)
}

// The same, with the rules and January on file.
pub fn with_january(scene: fn()) {
  with_files(() => {
    _ = output("rules rules.json")
    _ = output("load 2026-01 jan")
    scene()
  })
}

// The machine has the example's files, and a ledger with its rules.
pub fn with_example(scene: fn()) {
  with_files(() => {
    for (name, contents) in example { write_file(name, contents) }
    _ = output("rules rules.json")
    scene()
  })
}

pub fn load_both_months() {
  _ = output("load 2026-01 2026-01")
  _ = output("load 2026-02 2026-02")
}

// The same, with the example's January and February loaded as they are.
pub fn with_both_months(scene: fn()) {
  with_example(() => {
    load_both_months()
    scene()
  })
}

test "only rules start a ledger, and it can be anywhere" with scenarios {
  with_files(() => {
    missing = "there's no ledger; start one with `regional rules`, or name one with --ledger"
    expect_refused("load 2026-01 jan", missing)
    expect output("--ledger other.json rules rules.json") == "#1 DATE Set the rules for 2026"
    expect_refused("history", missing)
    expect output("history --ledger other.json") == "#1 DATE Set the rules for 2026"
  })
}

test "the report follows a model through a withdrawal" with scenarios {
  with_january(() => {
    expect output("report") == """
      Sedan in 2026, with a threshold of 75.00%

        Month    Built       Value   Regional   Share  Year to date  Revised by
        2026-01    100  100,000.00  80,000.00  80.00%        80.00%

        Running share: 80.00%, which meets the threshold
        Room so far: 5,000.00
        Still to build: 300, worth 300,000.00 at the average for 2026-01
        Share needed from now on: 73.34%
        Foreign value allowed from now on: 80,000.00
        Sourcing room: 66.66 a vehicle more can be foreign than in 2026-01

        Subassemblies nearest their thresholds on 2026-01-20 (1 of 1):
        Subassembly   Share  Threshold  Margin
        engine       75.00%     75.00%    0.00

        Missing statements that matter most (1 of 1):
        Supplier  Part  From        To          Uncovered       Gain  Share with it
        Fab       chip  2026-01-10  2026-01-20  30,000.00  20,000.00        100.00%
      """
    _ = output("withdraw S-pump --reason audit")
    set_price("feb", "Sedan", "1100.00")
    _ = output("load 2026-02 feb")
    expect output("report --model Sedan --year 2026") == """
      Sedan in 2026, with a threshold of 75.00%

        Month    Built       Value   Regional   Share  Year to date  Revised by
        2026-01    100  100,000.00  69,000.00  69.00%        69.00%  #4
        2026-02    100  110,000.00  79,000.00  71.81%        70.47%

        Running share: 70.47%, which is short of the threshold
        Shortfall so far: 9,500.00
        Still to build: 200, worth 220,000.00 at the average for 2026-02
        Share needed from now on: 79.32%
        Foreign value allowed from now on: 45,500.00
        Sourcing room: NONE; 82.50 a vehicle less has to be foreign than in 2026-02

        Missing statements that matter most (2 of 2):
        Supplier  Part  From        To          Uncovered       Gain  Share with it
        Fab       chip  2026-01-10  2026-02-05  60,000.00  62,000.00        100.00%
        Flow      pump  2026-01-10  2026-02-05   2,000.00  22,000.00         80.95%
      """
    expect_refused("report --model Coupe", "Coupe isn't a model in the rules for 2026")
  })
}

test "a cheap part that tips a subassembly matters most, and a foreign statement isn't missing"
    with scenarios {
  with_january(() => {
    write_file("late.csv", "{late_statements.lines()[0]}\nS-tw,Fab,chip,TW,2026-01-01,2026-12-31")
    _ = output("statements late.csv")
    expect output("report").ends_with("No statements are missing.")

    write_file("jan/prices.csv", prices_csv.replace("Comfy,50.00", "Cushy,20.00"))
    _ = output("load 2026-01 jan --reason 'new seats'")
    _ = output("withdraw S-pump --reason audit")
    expect output("report --top 1").lines().last_items(3) == [
      "  Missing statements that matter most (1 of 2):",
      "  Supplier  Part  From        To          Uncovered       Gain  Share with it",
      "  Flow      pump  2026-01-10  2026-01-20   1,000.00  11,000.00         72.00%",
    ]
  })
}

test "the room is in foreign value, of which a part that tips a subassembly uses more than its price"
    with scenarios {
  with_january(() => {
    expect output("report").contains("Sourcing room: 66.66 a vehicle more")

    // The 10.00 pump turns foreign for the rest of the plan, and takes the engine's chip with it.
    write_file("feb/production.csv", "date,model,units\n2026-02-05,Sedan,300\n")
    write_file("feb/prices.csv", prices_csv.replace("Flow", "Abroad"))
    _ = output("load 2026-02 feb")
    expect output("report").contains("Running share: 71.75%, which is short of the threshold")
  })
}

test "the share needed is for the plan, and is worked out again when that changes" with scenarios {
  with_january(() => {
    expect output("report").contains("Share needed from now on: 73.34%")
    set_sedan_plan(800)
    _ = output("rules rules.json --reason 'a second shift'")
    expect output("report").contains("Share needed from now on: 74.29%")
  })
}

// The example's two months, but for more statements, and a variant that's built on one early day.
fn with_sport(scene: fn()) {
  with_example(() => {
    set_subassembly_rule("cooler", threshold: 62.51, roll_down: true)
    set_subassembly_rule("spoiler", threshold: 50)
    replace_in("2026-01/statements.csv", "US,2026-01-01,2026-12-31", "US,2026-01-01,2026-02-28")
    replace_in("2026-01/statements.csv", "CA,2026-01-01,2026-12-31", "CA,2026-01-01,2026-06-30")
    add_rows("2026-01/statements.csv", [
      "FO-3,Foundry,block,US,2026-07-01,2027-06-30",
      "FL-10,Flow,pump,CN,2026-12-31,2027-12-31",
    ])
    write_file(
      "2026-02/production.csv",
      """
        date,model,variant,units
        2026-02-09,Sedan,,400
        2026-02-09,Sedan,Sport,100
        2026-02-23,Sedan,,500
        2026-02-27,Sedan,,0
        """,
    )
    add_rows("2026-02/parts.csv", ["Sport,Sedan,1", "Sport,cooler,1", "Sport,spoiler,1"])
    add_rows("2026-02/parts.csv", ["cooler,hose,1", "cooler,pump,2", "spoiler,hose,3"])
    add_rows("2026-02/prices.csv", ["hose,Tubo,60.01"])
    _ = output("rules rules.json --reason sport")
    load_both_months()
    scene()
  })
}

// What a report with one model prints from its sourcing room on.
fn from_room(command: Str) -> Text { output(command).cut_text("  Sourcing room: ").1 else "" }

test "after the example's January, the report shows the engine and the seat" with scenarios {
  with_example(() => {
    _ = output("load 2026-01 2026-01")
    expect from_room("report") == """
      1,309.09 a vehicle more can be foreign than in 2026-01

        Subassemblies nearest their thresholds on 2026-01-26 (1 of 1):
        Subassembly   Share  Threshold  Margin
        engine       76.00%     75.00%   50.00

        Parts that stop being regional (1 of 1):
        Supplier  Part  Foreign from  Covered in 2026-01
        Comfy     seat  2026-02-15          1,200,000.00

        Missing statements that matter most (1 of 1):
        Supplier  Part        From        To             Uncovered        Gain  Share with it
        Fab       controller  2026-01-12  2026-01-26  1,200,000.00  800,000.00         85.00%
      """
  })
}

// The example's statement for the seat ends on 2026-02-14, and this is the next.
table Renewal      | statement: Str                        | foreign_from: Str? {
  in_time          | "Comfy,seat,MX,2026-02-15,2026-12-31" | none
  for_ever         | "Comfy,seat,MX,2026-02-14,9999-12-31" | none
  a_day_late       | "Comfy,seat,MX,2026-02-16,2026-12-31" | "2026-02-15"
  a_day_short      | "Comfy,seat,MX,2026-02-15,2026-12-30" | "2026-12-31"
  another_supplier | "Cushy,seat,MX,2026-02-15,2026-12-31" | "2026-02-15"
  foreign_sooner   | "Comfy,seat,CN,2026-02-03,2026-02-03" | "2026-02-03"
  foreign_already  | "Comfy,seat,CN,2026-01-27,2026-12-31" | "2026-02-01"
}

test "a part is foreign from the first day that its statements leave it so" with scenarios {
  renewal = each(Renewal.all)
  with_example(() => {
    add_rows("2026-01/statements.csv", ["CO-4,{renewal.statement}"])
    _ = output("load 2026-01 2026-01")
    row = output("report").cut_text("  Comfy     seat  ").1
    expect row?.first_bytes(10) == renewal.foreign_from
  })
}

test "a part that's foreign just in a skipped month stops being regional" with scenarios {
  later = each("2026-03", "2026-12")
  with_example(() => {
    add_rows("2026-01/statements.csv", ["CO-4,Comfy,seat,MX,2026-03-01,2026-12-31"])
    _ = output("load 2026-01 2026-01")
    load_month(later, ["{later}-09,Sedan,500", "{later}-23,Sedan,500"], like: "2026-02")
    expect from_room("report") == """
      1,440.00 a vehicle more can be foreign than in {later}

        Subassemblies nearest their thresholds on {later}-23 (1 of 1):
        Subassembly   Share  Threshold  Margin
        engine       76.00%     75.00%   50.00

        Parts that stop being regional (1 of 1):
        Supplier  Part  Foreign from  Covered in {later}
        Comfy     seat  2026-02-15          1,200,000.00

        Missing statements that matter most (1 of 1):
        Supplier  Part        From        To             Uncovered          Gain  Share with it
        Fab       controller  2026-01-12  {later}-23  2,400,000.00  1,600,000.00         85.00%
      """
  })
}

test "the room is followed by what could use it up, in any of the month's vehicles" with scenarios {
  with_sport(() => {
    expect from_room("report") == """
      773.39 a vehicle more can be foreign than in 2026-02

        Subassemblies nearest their thresholds on 2026-02-23 (2 of 2):
        Subassembly   Share  Threshold  Margin
        engine       76.00%     75.00%   50.00
        cooler       79.99%     62.51%   52.46

        Parts that stop being regional (3 of 3):
        Supplier     Part  Foreign from  Covered in 2026-02
        Press Works  body  2026-03-01          6,000,000.00
        Comfy        seat  2026-03-01            600,000.00
        Flow         pump  2026-12-31            144,000.00

        Missing statements that matter most (3 of 3):
        Supplier  Part        From        To             Uncovered          Gain  Share with it
        Fab       controller  2026-01-12  2026-02-23  2,400,000.00  1,600,000.00         83.47%
        Comfy     seat        2026-02-23  2026-02-23    600,000.00    600,000.00         80.97%
        Tubo      hose        2026-02-09  2026-02-09     24,004.00     18,003.00         79.52%
      """
    expect from_room("report --top 1") == """
      773.39 a vehicle more can be foreign than in 2026-02

        Subassemblies nearest their thresholds on 2026-02-23 (1 of 2):
        Subassembly   Share  Threshold  Margin
        engine       76.00%     75.00%   50.00

        Parts that stop being regional (1 of 3):
        Supplier     Part  Foreign from  Covered in 2026-02
        Press Works  body  2026-03-01          6,000,000.00

        Missing statements that matter most (1 of 3):
        Supplier  Part        From        To             Uncovered          Gain  Share with it
        Fab       controller  2026-01-12  2026-02-23  2,400,000.00  1,600,000.00         83.47%
      """
  })
}

test "a subassembly that's exactly at its threshold is listed, with no margin" with scenarios {
  with_example(() => {
    add_rows("2026-01/statements.csv", ["CO-4,Comfy,seat,MX,2026-03-01,2026-12-31"])
    write_file("2026-02/production.csv", "date,model,units\n2026-02-09,Sedan,100\n")
    set_price("2026-02", "turbo", "850.00")
    load_both_months()
    expect from_room("report") == """
      1,321.10 a vehicle more can be foreign than in 2026-02

        Subassemblies nearest their thresholds on 2026-02-09 (1 of 1):
        Subassembly   Share  Threshold  Margin
        engine       75.00%     75.00%    0.00

        Missing statements that matter most (1 of 1):
        Supplier  Part        From        To             Uncovered        Gain  Share with it
        Fab       controller  2026-01-12  2026-02-09  1,320,000.00  880,000.00         85.00%
      """
  })
}

test "the example's engine can lose its margin of 50.00, but not a cent more" with scenarios {
  (turbo, share) = each(("850.00", "81.00%"), ("850.01", "74.74%"))
  with_example(() => {
    set_price("2026-01", "turbo", turbo)
    expect output("load 2026-01 2026-01").contains("2026-01 Sedan: {share}")
    expect output("report").contains("Subassemblies") == (turbo == "850.00")
  })
}

test "ties go by name, and what's worth nothing is left out" with scenarios {
  with_example(() => {
    // Each kit is worth just its one part, and no kit, part or supplier is in the others' order.
    kits = [
      ("kit-b", "nut", "Zed"),
      ("kit-c", "pin", "Ace"),
      ("kit-a", "rod", "Zed"),
      ("kit-d", "bar", "Zed"),
      ("kit-0", "tag", "Ace"),
    ]
    for (kit, part, supplier) in kits {
      set_subassembly_rule(kit, threshold: 50)
      parent = if kit == "kit-d" { "engine" } else { "Sedan" }
      add_rows("2026-01/parts.csv", ["{parent},{kit},1", "{kit},{part},1"])
      add_rows("2026-01/prices.csv", ["{part},{supplier},{if part == "tag" { 0 } else { 2 }}"])
      add_rows("2026-01/statements.csv", ["S-{part},{supplier},{part},US,2026-01-01,2026-06-30"])
    }

    _ = output("rules rules.json --reason kits")
    _ = output("load 2026-01 2026-01")
    expect from_room("report").split_text("\n\n").list()[1..3].join("\n") == """
        Subassemblies nearest their thresholds on 2026-01-26 (5 of 5):
        Subassembly    Share  Threshold  Margin
        kit-a        100.00%     50.00%    1.00
        kit-b        100.00%     50.00%    1.00
        kit-c        100.00%     50.00%    1.00
        kit-d        100.00%     50.00%    1.00
        engine        76.00%     75.00%   50.00
        Parts that stop being regional (5 of 5):
        Supplier  Part  Foreign from  Covered in 2026-01
        Comfy     seat  2026-02-15          1,200,000.00
        Ace       pin   2026-07-01              2,000.00
        Zed       bar   2026-07-01              2,000.00
        Zed       nut   2026-07-01              2,000.00
        Zed       rod   2026-07-01              2,000.00
      """
  })
}

test "a model with no sourcing room has no tables of what could use it up" with scenarios {
  with_example(() => {
    set_sedan_plan(2100)
    _ = output("rules rules.json --reason plan")
    load_both_months()
    expect output("report").contains(
      "none, even if all the rest is foreign\n\n  Missing statements that matter most (2 of 2):\n"
    )
  })
}

test "one small month doesn't set the forecast, but counts in the year to date" with scenarios {
  with_example(() => {
    write_file("2026-02/production.csv", "date,model,variant,units\n2026-02-23,Sedan,Shell,1\n")
    add_rows("2026-02/parts.csv", ["Shell,seat,1"])
    load_both_months()
    expect output("report") == """
      Sedan in 2026, with a threshold of 75.00%

        Month    Built          Value       Regional   Share  Year to date  Revised by
        2026-01  1,000  20,000,000.00  16,200,000.00  81.00%        81.00%
        2026-02      1         300.00           0.00   0.00%        80.99%

        Running share: 80.99%, which meets the threshold
        Room so far: 1,199,775.00
        Still to build: 10,999, worth 219,980,000.00 at the average for 2026-01
        Share needed from now on: 74.46%
        Foreign value allowed from now on: 56,194,775.00
        Sourcing room: 1,309.08 a vehicle more can be foreign than in 2026-01

        Subassemblies nearest their thresholds on 2026-01-26 (1 of 1):
        Subassembly   Share  Threshold  Margin
        engine       76.00%     75.00%   50.00

        Parts that stop being regional (1 of 1):
        Supplier  Part  Foreign from  Covered in 2026-01
        Comfy     seat  2026-03-01          1,200,000.00

        Missing statements that matter most (2 of 2):
        Supplier  Part        From        To             Uncovered        Gain  Share with it
        Fab       controller  2026-01-12  2026-01-26  1,200,000.00  800,000.00         84.99%
        Comfy     seat        2026-02-23  2026-02-23        300.00      300.00         81.00%
      """
  })
}

table Pace        | built: List<Int> | basis: Str {
  only_month      | [1]              | "2026-01"
  exactly_a_tenth | [1000, 100]      | "2026-02"
  under_a_tenth   | [1001, 100]      | "2026-01"
  winding_down    | [1000, 100, 99]  | "2026-02"
  starting_up     | [1, 1000, 0]     | "2026-02"
  after_a_pause   | [1000, 1, 100]   | "2026-03"
}

test "the basis is the latest month with a tenth of the busiest, in any order of loading"
    with scenarios {
  pace = each(Pace.all)
  with_example(() => {
    for at, units in reverse pace.built {
      month: Text = "2026-0{at + 1}"
      load_month(month, ["{month}-09,Sedan,{units}"], like: "2026-01")
    }

    expect output("report").contains("at the average for {pace.basis}\n")
    expect output("report").contains("can be foreign than in {pace.basis}\n")
  })
}

// January built 100 Sedans at 80%.
table Plan    | threshold: rules.Percent | planned: Int | line: Str {
  secured     | 40                       | 200          | "Share needed from now on: none, even if all the rest is foreign"
  lost        | 90.01                    | 200          | "Share needed from now on: OUT OF REACH, by 20.00 even if all the rest is regional"
  last_chance | 90                       | 200          | "Share needed from now on: 100.00%"
  exceeded    | 75                       | 90           | "All 90 planned have been built. If more will be, raise planned_units in the rules."
}

test "the report says when the year is decided" with scenarios {
  plan = each(Plan.all)
  with_january(() => {
    edit_rules(given => {
      given.models["Sedan"] = ModelRule { threshold: plan.threshold, planned_units: plan.planned }
    })

    _ = output("rules rules.json --reason plan")
    expect output("report").lines().has("  {plan.line}")
  })
}

test "a year is complete only with all twelve months, and the next starts from nothing"
    with scenarios {
  with_january(() => {
    for month in 3..=12 {
      load_month("2026-{month.zero_pad(2)}", production: [], like: "feb")
    }

    expect output("report").starts_with("Not loaded, so treated as still to come: 2026-02\n")
    expect output("report").contains("300, worth 300,000.00 at the average for 2026-01")

    load_month("2026-02", production: [], like: "feb")
    edit_rules(given => { given.year = 2027 })
    _ = output("rules rules.json")
    expect output("report").contains("All twelve months are loaded, so that's the year's result.")
    expect output("report --year 2027")
      == "Sedan in 2027, with a threshold of 75.00%\n\n  Nothing has been built."
  })
}

test "after the example's January, the projection counts the seat as foreign from 15 February"
    with scenarios {
  with_example(() => {
    _ = output("load 2026-01 2026-01")
    expect output("project") == """
      Sedan in 2026, with a threshold of 75.00%

        Still to build: 11,000 over 334 days, like those of 2026-01

        At the year's end           Value        Regional   Share          Room  Result  Meets if held until
        As things stand    240,000,000.00  181,753,293.41  75.73%  1,753,293.41  meets
      """
    expect_refused("project --model Coupe", "Coupe isn't a model in the rules for 2026")
    expect_refused(
      "project --year 2027",
      "there are no rules for 2027; add them with `regional rules`",
    )
  })
}

test "after the example's February, the pump can only be bought abroad from late November"
    with scenarios {
  with_both_months(() => {
    expect output(try_options) == """
      Sedan in 2026, with a threshold of 75.00%

        Still to build: 10,000 over 306 days, like those of 2026-02

        At the year's end           Value        Regional   Share            Room  Result  Meets if held until
        As things stand    240,000,000.00  181,800,000.00  75.75%    1,800,000.00  meets
        pump abroad        239,750,000.00  168,600,000.00  70.32%  -11,212,500.00  SHORT   2026-11-20
        local gearbox      241,803,921.56  201,643,137.25  83.39%   20,290,196.08  meets
        dearer turbo       240,629,084.96  171,015,686.27  71.07%   -9,456,127.45  SHORT   2026-11-19
        swap               240,000,000.00  185,573,856.20  77.32%    5,573,856.20  meets

        Subassemblies that change status:
        Option        Subassembly  From        Status
        pump abroad   engine       2026-03-01  not originating
        dearer turbo  engine       2026-04-01  not originating
        swap          engine       2026-03-01  not originating
      """
  })
}

test "options begin on any date, and a later row takes the place of an earlier one" with scenarios {
  with_both_months(() => {
    _ = output("withdraw FL-9 --reason audit")
    write_options([
      "stopgap,pump,2026-06-01,CN,110.00",
      "new pump,pump,2026-04-01,CA,",
      "stopgap,pump,2026-01-01,US,150.00",
      "next year,gearbox,2027-01-01,US,",
    ])
    expect output(try_options) == """
      Sedan in 2026, with a threshold of 75.00%

        Still to build: 10,000 over 306 days, like those of 2026-02

        At the year's end           Value        Regional   Share            Room  Result  Meets if held until
        As things stand    240,000,000.00  165,960,000.00  69.15%  -14,040,000.00  SHORT
        stopgap            240,020,261.43  170,018,823.52  70.83%   -9,996,372.56  SHORT   never
        new pump           240,000,000.00  177,822,745.09  74.09%   -2,177,254.91  SHORT   never
        next year          240,000,000.00  165,960,000.00  69.15%  -14,040,000.00  SHORT   never

        Subassemblies that change status:
        Option    Subassembly  From        Status
        stopgap   engine       2026-03-01  originating
        new pump  engine       2026-04-01  originating
      """
  })
}

test "an option's new price can't undo its move" with scenarios {
  rows = each(
    ["abroad,pump,2026-03-01,CN,", "abroad,pump,2026-04-01,,100"],
    ["abroad,pump,2026-04-01,,100", "abroad,pump,2026-01-01,CN,150"],
  )
  with_both_months(() => {
    write_options(rows)
    expect_refused(
      try_options,
      "option abroad: pump needs a country on 2026-04-01, since an earlier row gives one",
    )
  })
}

test "a later row can give what an earlier one left empty" with scenarios {
  with_both_months(() => {
    write_options([
      "price first,pump,2026-03-01,,100.00",
      "price first,pump,2026-04-01,CN,100.00",
      "move first,pump,2026-04-01,CN,100.00",
      "move first,pump,2026-03-01,CN,",
      "stopgap,pump,2026-01-01,CN,150.00",
      "stopgap,pump,2026-06-01,MX,110.00",
      "stopgap,turbo,2026-09-01,,790.00",
      "next year,gearbox,2027-01-01,US,",
    ])
    expect output(try_options) == """
      Sedan in 2026, with a threshold of 75.00%

        Still to build: 10,000 over 306 days, like those of 2026-02

        At the year's end           Value        Regional   Share            Room  Result  Meets if held until
        As things stand    240,000,000.00  181,800,000.00  75.75%    1,800,000.00  meets
        price first        239,800,000.00  169,916,993.46  70.85%   -9,933,006.54  SHORT   2026-11-20
        move first         239,820,261.43  168,600,000.00  70.30%  -11,265,196.08  SHORT   2026-11-20
        stopgap            239,980,392.15  177,721,568.62  74.05%   -2,263,725.50  SHORT   2026-04-22
        next year          240,000,000.00  181,800,000.00  75.75%    1,800,000.00  meets

        Subassemblies that change status:
        Option       Subassembly  From        Status
        price first  engine       2026-04-01  not originating
        move first   engine       2026-03-01  not originating
        stopgap      engine       2026-03-01  not originating
      """
  })
}

test "a free part can be given a price, which can leave its subassembly short" with scenarios {
  with_january(() => {
    set_subassembly_rule("kit", threshold: 50)
    add_rows("feb/parts.csv", ["Sedan,kit,1", "kit,tag,2"])
    add_rows("feb/prices.csv", ["tag,Ace,0"])
    _ = output("rules rules.json --reason kit")
    _ = output("load 2026-02 feb")
    write_options(["unstated,tag,2026-01-01,,5.00", "local,tag,2026-01-01,US,5.00"])
    expect output(try_options).lines()[5..] == [
      "  As things stand    400,000.00  320,000.00  80.00%  20,000.00  meets",
      "  unstated           402,000.00  320,000.00  79.60%  18,500.00  meets",
      "  local              402,000.00  322,000.00  80.09%  20,500.00  meets",
      "",
      "  Subassemblies that change status:",
      "  Option    Subassembly  From        Status",
      "  unstated  kit          2026-03-01  not originating",
    ]
  })
}

const van_rules = `
  {"year": 2028, "region": ["US", "MX"],
   "models": {"Van": {"threshold": 60, "planned_units": 1000},
              "Coupe": {"threshold": 60, "planned_units": 50},
              "Pickup": {"threshold": 60, "planned_units": 20}},
   "subassemblies": {"pack": {"threshold": 70, "roll_down": true}, "module": {"threshold": 50}}}
  `

// In a leap year, February is skipped and March is too small to be the basis.
fn with_vans(scene: fn()) {
  with_files(() => {
    write_file("rules.json", van_rules)
    write_file(
      "2028-01/parts.csv",
      """
        parent,part,quantity
        Pickup,bed,1
        Pickup,frame,1
        Van,frame,1
        Van,pack,1
        Van XL,Van,1
        Van XL,module,2
        module,board,1
        module,cell,10
        pack,case,1
        pack,module,4
        """,
    )
    write_file(
      "2028-01/prices.csv",
      """
        part,supplier,price
        Van,,12000
        pack,,5000
        bed,Steel,1000
        board,Fab,400.10
        case,Cast,500
        cell,Volt,55
        frame,Steel,4000
        """,
    )
    write_file(
      "2028-01/statements.csv",
      """
        statement,supplier,part,country,from,to
        ST-1,Steel,frame,US,2028-01-01,2028-10-15
        ST-1,Steel,bed,US,2028-01-01,2028-12-31
        VO-1,Volt,cell,US,2028-01-01,2028-12-31
        CA-1,Cast,case,MX,2028-01-01,2028-10-31
        """,
    )
    write_file(
      "2028-01/production.csv",
      """
        date,model,variant,units
        2028-01-10,Van,,70
        2028-01-20,Pickup,,20
        2028-01-20,Van,Van XL,33
        """,
    )
    _ = output("rules rules.json")
    _ = output("load 2028-01 2028-01")
    load_month("2028-03", ["2028-03-06,Van,10"], like: "2028-01")
    scene()
  })
}

test "only a model with vehicles still to build is projected, with all of its variants"
    with scenarios {
  with_vans(() => {
    write_options(["imported cells,cell,2028-02-15,KR,48.00", "imported bed,bed,2028-02-01,CN,"])
    expect output(try_options) == """
      Not loaded, so treated as still to come: 2028-02

      Coupe in 2028, with a threshold of 60.00%

        Nothing has been built.

      Pickup in 2028, with a threshold of 60.00%

        All 20 planned have been built. If more will be, raise planned_units in the rules.

      Van in 2028, with a threshold of 60.00%

        Still to build: 887 over 304 days, like those of 2028-01

        At the year's end          Value       Regional   Share          Room  Result  Meets if held until
        As things stand    12,602,713.92  11,704,042.86  92.86%  4,142,414.50  meets
        imported cells     12,327,837.97   6,958,147.72  56.44%   -438,555.07  SHORT   2028-04-14
        imported bed       12,602,713.92  11,704,042.86  92.86%  4,142,414.50  meets

        Subassemblies that change status:
        Option          Subassembly  From        Status
        imported cells  module       2028-02-15  not originating
        imported cells  pack         2028-02-15  not originating
      """
  })
}

// Two years in which a Cart is exactly at its threshold, and only a Trike has a bell.
fn with_carts(scene: fn()) {
  with_files(() => {
    write_rows("carts/parts.csv", [
      "parent,part,quantity", "Cart,axle,1", "Cart,clip,1", "Trike,bell,1",
    ])
    write_rows("carts/prices.csv", ["part,supplier,price", "Cart,,100", "Trike,,10"])
    add_rows("carts/prices.csv", ["axle,A,25", "bell,B,1", "clip,B,0.01"])
    write_rows("carts/statements.csv", [
      "statement,supplier,part,country,from,to",
      "B-1,B,clip,US,2026-01-01,2027-12-31",
    ])
    carts = `
      {"year": YEAR, "region": ["US"],
       "models": {"Cart": {"threshold": 75, "planned_units": 2},
                  "Trike": {"threshold": 50, "planned_units": 10}}}
      `
    for year in ["2026", "2027"] {
      write_file("rules.json", carts.replace("YEAR", year))
      _ = output("rules rules.json")
      load_month("{year}-01", ["{year}-01-05,Cart,1", "{year}-01-05,Trike,1"], like: "carts")
    }

    scene()
  })
}

test "an option can miss by a cent, or be for a model that's hidden" with scenarios {
  with_carts(() => {
    write_file("options.csv", "option,part,from,country\n")
    add_rows("options.csv", ["clip,clip,2026-12-31,CN", "bell,bell,2026-02-01,US"])
    expect output("{try_options} --year 2026 --model Cart") == """
      Cart in 2026, with a threshold of 75.00%

        Still to build: 1 over 334 days, like those of 2026-01

        At the year's end   Value  Regional   Share   Room  Result  Meets if held until
        As things stand    200.00    150.00  75.00%   0.00  meets
        clip               200.00    149.99  74.99%  -0.01  SHORT   never
        bell               200.00    150.00  75.00%   0.00  meets
      """
  })
}

test "an option is refused if it takes a projected model past the limit on a month" with scenarios {
  with_carts(() => {
    // The Trike has 9.00 of own work, and its bell is only this dear for a day.
    write_options(["gold,bell,2027-06-01,,999999999999991.00", "gold,bell,2027-06-02,US,1.00"])
    expect output(try_options).contains("  gold  ")
    replace_in("options.csv", "991.00", "991.01")
    expect_refused(
      try_options,
      "option gold: on 2027-06-01, the vehicles of 2027-01 would be worth too much to count",
    )
    expect output("{try_options} --model Cart").contains("  gold  ")

    // That day isn't to come once its month is loaded.
    load_month("2027-06", production: [], like: "carts")
    expect output(try_options).contains("  gold  ")
  })
}

test "the limit is on all of the basis month's vehicles together" with scenarios {
  with_january(() => {
    write_options(["gold,pump,2026-12-31,,9999999999010.00"])
    expect output(try_options).contains("  gold  ")
    replace_in("options.csv", "010.00", "010.01")
    expect_refused(
      try_options,
      "option gold: on 2026-12-31, the vehicles of 2026-01 would be worth too much to count",
    )
  })
}

test "an option is refused unless its parts are bought for a basis month's vehicles"
    with scenarios {
  part = each("engine", "Sedan", "pomp", "spare", "decal")
  with_january(() => {
    // The decal is only in a month that's too small to be the basis.
    write_file("feb/production.csv", "date,model,units\n2026-02-05,Sedan,9\n")
    add_rows("feb/parts.csv", ["Sedan,decal,1"])
    add_rows("feb/prices.csv", ["decal,Ace,1"])
    add_rows("jan/prices.csv", ["spare,Ace,1"])
    _ = output("load 2026-01 jan --reason spares")
    _ = output("load 2026-02 feb")
    write_options(["fine,pump,2026-03-01,CN,", "buy in,{part},2026-03-01,JP,4500.00"])
    expect_refused(
      try_options,
      "option buy in: no model buys {part} for its basis month's vehicles",
    )
  })
}

test "projecting changes nothing on file" with scenarios {
  with_january(() => {
    write_options(["bid,pump,2026-01-01,CN,5.00"])
    before = (read_file("ledger.json"), io.list_names("."), output("report"))
    _ = output(try_options)
    expect (read_file("ledger.json"), io.list_names("."), output("report")) == before
  })
}

test "options that can't be read refuse the whole command" with scenarios {
  with_january(() => {
    expect_refused(try_options, "options.csv: no such file or folder")
    write_file("options.csv", "")
    expect_refused(try_options, "options.csv: it has no header row")
    write_options(["bid,pump,2026-03-01,CN,", "bid,pump,2026-03-01,,95.00"])
    expect_refused(try_options, "option bid: pump has two rows for 2026-03-01")
  })
}

test "a year that's complete isn't projected" with scenarios {
  with_january(() => {
    add_model_to_rules("Van")
    _ = output("rules rules.json --reason van")
    for month in 2..=12 {
      load_month("2026-{month.zero_pad(2)}", production: [], like: "feb")
    }

    write_options(["bid,pump,2026-03-01,CN,"])
    expect output(each("project", try_options)) == """
      Sedan in 2026, with a threshold of 75.00%

        All twelve months are loaded, so that's the year's result.

      Van in 2026, with a threshold of 75.00%

        Nothing has been built.
      """
  })
}

// A ledger with each kind of entry that there was before `end`, and what the program then printed.
const old_ledger = embed "../test/old_ledger/"

test "a ledger from before statements could be ended gives the same answers" with scenarios {
  command = each("history", "report", "project")
  with_files(() => {
    for (name, contents) in old_ledger { write_file(name, contents) }
    expect run_command(command)
      == CommandResult { exit_code: 0, stdout: file_text("{command}.txt") }
  })
}

// A ledger from when these were accepted, and what the program then printed. January's gearbox
// contains itself, February's LX is both a Sedan and a Truck, and CO-3 is ended after its `to`.
const ledger_with_mistakes = embed "../test/ledger_with_mistakes/"

fn with_mistakes_on_file(scene: fn()) {
  with_example(() => {
    for (name, contents) in ledger_with_mistakes { write_file(name, contents) }
    scene()
  })
}

test "a ledger that holds what's now refused gives the same answers" with scenarios {
  command = each("history", "report", "project")
  with_mistakes_on_file(() => {
    expect run_command(command)
      == CommandResult { exit_code: 0, stdout: file_text("{command}.txt") }
  })
}

test "a ledger that holds what's now refused can be revised" with scenarios {
  command = each(
    "withdraw CO-3 --reason audit",
    "end CO-3 2026-01-20 --reason moved",
    "statements late.csv",
    "rules rules.json --reason ruling",
  )
  with_mistakes_on_file(() => {
    add_rows("late.csv", ["FA-1,Fab,controller,US,2026-01-01,2026-12-31"])
    add_model_to_rules("Truck")
    set_subassembly_rule("engine", threshold: 80)
    printed = output(command)
    for month in ["2026-01", "2026-02"] { expect printed.contains("{month} Sedan is revised") }
  })
}

test "a variant that's on file for two models is revised for both" with scenarios {
  with_mistakes_on_file(() => {
    expect output("end PW-1 2026-01-31 --reason 'the press shop closed'") == """
      Statement PW-1 now ends on 2026-01-31.
        2026-02 Sedan is revised, because of the ending of PW-1 on 2026-01-31
          was 88.12% (14,100,000.00 of 16,000,000.00, 500 built)
          now 31.87% (5,100,000.00 of 16,000,000.00, 500 built)
        2026-02 Truck is revised, because of the ending of PW-1 on 2026-01-31
          was 84.37% (2,700,000.00 of 3,200,000.00, 100 built)
          now 28.12% (900,000.00 of 3,200,000.00, 100 built)
      """
  })
}

test "a ledger that holds what's now refused can be corrected, a month at a time" with scenarios {
  corrections = [("2026-01", "now 81.00%"), ("2026-02", "now 78.00%")]
  first = each(0, 1)
  with_mistakes_on_file(() => {
    for (month, share) in [corrections[first], corrections[1 - first]] {
      expect output("load {month} {month} --reason typo").contains(share)
    }

    expect output("report").contains("Running share: 79.50%")
  })
}

test "a damaged ledger is left as it is" with scenarios {
  with_files(() => {
    write_file("ledger.json", `{"journal":{"entries":[`)
    expect_refused("rules rules.json", "the ledger can't be read: must be JSON, but ends too soon")
  })
}

test "evidence that's been edited in the ledger isn't blamed on the next statement" with scenarios {
  with_january(() => {
    saved = read_file("ledger.json") else panic("January was saved")
    write_file("ledger.json", saved.replace(`"units":60`, `"units":61`))
    command = each("statements late.csv", "report")
    expect_refused(command, "the ledger can't be read: it's been damaged or edited")
  })
}

table Concurrent | arguments: Str {
  load           | "load 2026-02 feb"
  add            | "statements late.csv"
  withdraw       | "withdraw S-pump --reason audit"
  end            | "end S-pump 2026-01-15 --reason moved"
  history        | "history"
  project        | "project"
}

test "two commands at once act as if one ran after the other" with scenarios {
  first = each(Concurrent.all)
  second = each(Concurrent.all)
  with_january(() => check_concurrent(first.arguments, second.arguments, reads: ["history"]))
}

// Each of these revises January, once `with_revisions_ready` has changed the files.
const revising_commands = [
  "withdraw S-pump --reason audit",
  "end S-seat 2026-01-15 --reason moved",
  "end S-seat 2026-01-05 --reason 'brought forward'",
  "statements late.csv",
  "rules rules.json --reason ruling",
  "load 2026-01 jan --reason invoices",
  "load 2026-02 feb",
]

fn with_revisions_ready(scene: fn()) {
  with_january(() => {
    set_subassembly_rule("engine", threshold: 80)
    set_price("jan", "Sedan", "1100.00")
    write_file("feb/statements.csv", late_statements)
    scene()
  })
}

// What's under the entries' headings.
fn indented(page: Str) -> Text {
  page.lines().filter(line => line.starts_with(" ")).join("\n")
}

test "every command prints just the revisions that it adds to the history" with scenarios {
  commands = [each(revising_commands), each(revising_commands)]
  with_revisions_ready(() => {
    for at, command in commands {
      before = output("history")
      printed = output(command)
      expect indented(printed) == indented(output("history").trim_prefix(before))
      expect at > 0 or printed.contains("2026-01 Sedan is revised")
    }
  })
}

test "whatever fails, a load or a revision is saved whole or not at all" with scenarios {
  command = each(revising_commands)
  with_revisions_ready(() => check_all_or_nothing(command, reads: ["history"]))
}
