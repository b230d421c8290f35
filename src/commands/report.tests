// The report: where each model stands, its basis month, and its missing statements.
import server/scenarios { write_file }
import ../main { load_both_months, with_both_months, with_example, with_january }
import ../rules { ModelRule }
import ../samples { prices_csv, statements_header }
import ./steps {
  add_rows, edit_rules, expect_refused, load_month, output, set_price, set_sedan_plan,
}

table Pace        | built: List<Int> | basis: Str {
  only_month      | [1]              | "2026-01"
  exactly_a_tenth | [1000, 100]      | "2026-02"
  under_a_tenth   | [1001, 100]      | "2026-01"
  winding_down    | [1000, 100, 99]  | "2026-02"
  starting_up     | [1, 1000, 0]     | "2026-02"
  after_a_pause   | [1000, 1, 100]   | "2026-03"
}

// January built 100 Sedans at 80%.
table Plan    | threshold: rules.Percent | planned: Int | line: Str {
  secured     | 40                       | 200          | "Share needed from now on: none, even if all the rest is foreign"
  lost        | 90.01                    | 200          | "Share needed from now on: OUT OF REACH, by 20.00 even if all the rest is regional"
  last_chance | 90                       | 200          | "Share needed from now on: 100.00%"
  exceeded    | 75                       | 90           | "All 90 planned have been built. If more will be, raise planned_units in the rules."
}

test "the report follows a model through a withdrawal" with scenarios {
  with_january(() => {
    expect output("report") == """
      Sedan in 2026, with a threshold of 75.00%

        Month    Built       Value   Regional   Share  Year to date  Revised by
        2026-01    100  100,000.00  80,000.00  80.00%        80.00%

        Running share: 80.00%, which meets the threshold
        Room so far: 5,000.00
        Still to build: 300, worth 300,000.00 at the average for 2026-01
        Share needed from now on: 73.34%
        Foreign value allowed from now on: 80,000.00
        Sourcing room: 66.66 a vehicle more can be foreign than in 2026-01

        Subassemblies nearest their thresholds on 2026-01-20 (1 of 1):
        Subassembly   Share  Threshold  Margin
        engine       75.00%     75.00%    0.00

        Missing statements that matter most (1 of 1):
        Supplier  Part  From        To          Uncovered       Gain  Share with it
        Fab       chip  2026-01-10  2026-01-20  30,000.00  20,000.00        100.00%
      """
    _ = output("withdraw S-pump --reason audit")
    set_price("feb", "Sedan", "1100.00")
    _ = output("load 2026-02 feb")
    expect output("report --model Sedan --year 2026") == """
      Sedan in 2026, with a threshold of 75.00%

        Month    Built       Value   Regional   Share  Year to date  Revised by
        2026-01    100  100,000.00  69,000.00  69.00%        69.00%  #4
        2026-02    100  110,000.00  79,000.00  71.81%        70.47%

        Running share: 70.47%, which is short of the threshold
        Shortfall so far: 9,500.00
        Still to build: 200, worth 220,000.00 at the average for 2026-02
        Share needed from now on: 79.32%
        Foreign value allowed from now on: 45,500.00
        Sourcing room: NONE; 82.50 a vehicle less has to be foreign than in 2026-02

        Missing statements that matter most (2 of 2):
        Supplier  Part  From        To          Uncovered       Gain  Share with it
        Fab       chip  2026-01-10  2026-02-05  60,000.00  62,000.00        100.00%
        Flow      pump  2026-01-10  2026-02-05   2,000.00  22,000.00         80.95%
      """
    expect_refused("report --model Coupe", "Coupe isn't a model in the rules for 2026")
  })
}

test "a cheap part that tips a subassembly matters most, and a foreign statement isn't missing"
    with scenarios {
  with_january(() => {
    write_file("late.csv", "{statements_header}\nS-tw,Fab,chip,TW,2026-01-01,2026-12-31")
    _ = output("statements late.csv")
    expect output("report").ends_with("No statements are missing.")

    write_file("jan/prices.csv", prices_csv.replace("Comfy,50.00", "Cushy,20.00"))
    _ = output("load 2026-01 jan --reason 'new seats'")
    _ = output("withdraw S-pump --reason audit")
    expect output("report --top 1").lines().last_items(3) == [
      "  Missing statements that matter most (1 of 2):",
      "  Supplier  Part  From        To          Uncovered       Gain  Share with it",
      "  Flow      pump  2026-01-10  2026-01-20   1,000.00  11,000.00         72.00%",
    ]
  })
}

test "the room is in foreign value, of which a part that tips a subassembly uses more than its price"
    with scenarios {
  with_january(() => {
    expect output("report").contains("Sourcing room: 66.66 a vehicle more")

    // The 10.00 pump turns foreign for the rest of the plan, and takes the engine's chip with it.
    write_file("feb/production.csv", "date,model,units\n2026-02-05,Sedan,300\n")
    write_file("feb/prices.csv", prices_csv.replace("Flow", "Abroad"))
    _ = output("load 2026-02 feb")
    expect output("report").contains("Running share: 71.75%, which is short of the threshold")
  })
}

test "the share needed is for the plan, and is worked out again when that changes" with scenarios {
  with_january(() => {
    expect output("report").contains("Share needed from now on: 73.34%")
    set_sedan_plan(800)
    _ = output("rules rules.json --reason 'a second shift'")
    expect output("report").contains("Share needed from now on: 74.29%")
  })
}

test "one small month doesn't set the forecast, but counts in the year to date" with scenarios {
  with_example(() => {
    write_file("2026-02/production.csv", "date,model,variant,units\n2026-02-23,Sedan,Shell,1\n")
    add_rows("2026-02/parts.csv", ["Shell,seat,1"])
    load_both_months()
    expect output("report") == """
      Sedan in 2026, with a threshold of 75.00%

        Month    Built          Value       Regional   Share  Year to date  Revised by
        2026-01  1,000  20,000,000.00  16,200,000.00  81.00%        81.00%
        2026-02      1         300.00           0.00   0.00%        80.99%

        Running share: 80.99%, which meets the threshold
        Room so far: 1,199,775.00
        Still to build: 10,999, worth 219,980,000.00 at the average for 2026-01
        Share needed from now on: 74.46%
        Foreign value allowed from now on: 56,194,775.00
        Sourcing room: 1,309.08 a vehicle more can be foreign than in 2026-01

        Subassemblies nearest their thresholds on 2026-01-26 (1 of 1):
        Subassembly   Share  Threshold  Margin
        engine       76.00%     75.00%   50.00

        Parts that stop being regional (1 of 1):
        Supplier  Part  Foreign from  Covered in 2026-01
        Comfy     seat  2026-03-01          1,200,000.00

        Missing statements that matter most (2 of 2):
        Supplier  Part        From        To             Uncovered        Gain  Share with it
        Fab       controller  2026-01-12  2026-01-26  1,200,000.00  800,000.00         84.99%
        Comfy     seat        2026-02-23  2026-02-23        300.00      300.00         81.00%
      """
  })
}

test "the basis is the latest month with a tenth of the busiest, in any order of loading"
    with scenarios {
  pace = each(Pace.all)
  with_example(() => {
    for at, units in reverse pace.built {
      month: Text = "2026-0{at + 1}"
      load_month(month, ["{month}-09,Sedan,{units}"], like: "2026-01")
    }

    expect output("report").contains("at the average for {pace.basis}\n")
    expect output("report").contains("can be foreign than in {pace.basis}\n")
  })
}

test "the report says when the year is decided" with scenarios {
  plan = each(Plan.all)
  with_january(() => {
    edit_rules(given => {
      given.models["Sedan"] = ModelRule { threshold: plan.threshold, planned_units: plan.planned }
    })

    _ = output("rules rules.json --reason plan")
    expect output("report").lines().has("  {plan.line}")
  })
}

test "a year is complete only with all twelve months, and the next starts from nothing"
    with scenarios {
  with_january(() => {
    for month in 3..=12 {
      load_month("2026-{month.zero_pad(2)}", production: [], like: "feb")
    }

    expect output("report").starts_with("Not loaded, so treated as still to come: 2026-02\n")
    expect output("report").contains("300, worth 300,000.00 at the average for 2026-01")

    load_month("2026-02", production: [], like: "feb")
    edit_rules(given => { given.year = 2027 })
    _ = output("rules rules.json")
    expect output("report").contains("All twelve months are loaded, so that's the year's result.")
    expect output("report --year 2027")
      == "Sedan in 2027, with a threshold of 75.00%\n\n  Nothing has been built."
  })
}

test "each model has a section of its own, whatever is left of its year" with scenarios {
  with_example(() => {
    edit_rules(given => {
      given.models["Coupe"] = ModelRule { threshold: 90.51, planned_units: 200 }
      given.models["Sedan"] = ModelRule { threshold: 75, planned_units: 1000 }
      given.models["Truck"] = ModelRule { threshold: 75, planned_units: 50 }
      given.models["Wagon"] = ModelRule { threshold: 40, planned_units: 200 }
    })

    add_rows("2026-01/production.csv", ["2026-01-12,Coupe,100", "2026-01-12,Wagon,100"])
    add_rows("2026-01/parts.csv", ["Coupe,Sedan,1", "Wagon,Sedan,1"])
    _ = output("rules rules.json --reason models")
    _ = output("load 2026-01 2026-01")
    expect output("report --top 1") == """
      Coupe in 2026, with a threshold of 90.51%

        Month    Built         Value      Regional   Share  Year to date  Revised by
        2026-01    100  2,000,000.00  1,620,000.00  81.00%        81.00%

        Running share: 81.00%, which is short of the threshold
        Shortfall so far: 190,200.00
        Still to build: 100, worth 2,000,000.00 at the average for 2026-01
        Share needed from now on: OUT OF REACH, by 400.00 even if all the rest is regional

        Missing statements that matter most (1 of 1):
        Supplier  Part        From        To           Uncovered       Gain  Share with it
        Fab       controller  2026-01-12  2026-01-12  120,000.00  80,000.00         85.00%

      Sedan in 2026, with a threshold of 75.00%

        Month    Built          Value       Regional   Share  Year to date  Revised by
        2026-01  1,000  20,000,000.00  16,200,000.00  81.00%        81.00%

        Running share: 81.00%, which meets the threshold
        Room so far: 1,200,000.00
        All 1,000 planned have been built. If more will be, raise planned_units in the rules.

        Missing statements that matter most (1 of 1):
        Supplier  Part        From        To             Uncovered        Gain  Share with it
        Fab       controller  2026-01-12  2026-01-26  1,200,000.00  800,000.00         85.00%

      Truck in 2026, with a threshold of 75.00%

        Month    Built  Value  Regional  Share  Year to date  Revised by
        2026-01      0   0.00      0.00      -             -

        Nothing has been built.

      Wagon in 2026, with a threshold of 40.00%

        Month    Built         Value      Regional   Share  Year to date  Revised by
        2026-01    100  2,000,000.00  1,620,000.00  81.00%        81.00%

        Running share: 81.00%, which meets the threshold
        Room so far: 820,000.00
        Still to build: 100, worth 2,000,000.00 at the average for 2026-01
        Share needed from now on: none, even if all the rest is foreign

        Missing statements that matter most (1 of 1):
        Supplier  Part        From        To           Uncovered       Gain  Share with it
        Fab       controller  2026-01-12  2026-01-12  120,000.00  80,000.00         85.00%
      """
  })
}

test "a complete year is reported with its result, though the next has rules" with scenarios {
  with_both_months(() => {
    edit_rules(given => { given.year = 2027 })
    _ = output("rules rules.json")
    for number in 3..=12 {
      month: Text = "2026-{number.zero_pad(2)}"
      load_month(month, ["{month}-09,Sedan,500", "{month}-23,Sedan,500"], like: "2026-02")
    }

    expect output("report") == """
      Sedan in 2026, with a threshold of 75.00%

        Month    Built          Value       Regional   Share  Year to date  Revised by
        2026-01  1,000  20,000,000.00  16,200,000.00  81.00%        81.00%
        2026-02  1,000  20,000,000.00  15,600,000.00  78.00%        79.50%
        2026-03  1,000  20,000,000.00  15,000,000.00  75.00%        78.00%
        2026-04  1,000  20,000,000.00  15,000,000.00  75.00%        77.25%
        2026-05  1,000  20,000,000.00  15,000,000.00  75.00%        76.80%
        2026-06  1,000  20,000,000.00  15,000,000.00  75.00%        76.50%
        2026-07  1,000  20,000,000.00  15,000,000.00  75.00%        76.28%
        2026-08  1,000  20,000,000.00  15,000,000.00  75.00%        76.12%
        2026-09  1,000  20,000,000.00  15,000,000.00  75.00%        76.00%
        2026-10  1,000  20,000,000.00  15,000,000.00  75.00%        75.90%
        2026-11  1,000  20,000,000.00  15,000,000.00  75.00%        75.81%
        2026-12  1,000  20,000,000.00  15,000,000.00  75.00%        75.75%

        Running share: 75.75%, which meets the threshold
        Room so far: 1,800,000.00
        All twelve months are loaded, so that's the year's result.

        Missing statements that matter most (2 of 2):
        Supplier  Part        From        To              Uncovered           Gain  Share with it
        Comfy     seat        2026-02-23  2026-12-23  12,600,000.00  12,600,000.00         81.00%
        Fab       controller  2026-01-12  2026-12-23  14,400,000.00   9,600,000.00         79.75%
      """
  })
}
