// The report's two tables of what could use up the sourcing room.
import server/scenarios { write_file }
import ../main { load_both_months, with_example }
import ./steps {
  add_rows, load_month, output, replace_in, set_price, set_sedan_plan, set_subassembly_rule,
}

// The example's two months, but for more statements, and a variant that's built on one early day.
fn with_sport(scene: fn()) {
  with_example(() => {
    set_subassembly_rule("cooler", threshold: 62.51, roll_down: true)
    set_subassembly_rule("spoiler", threshold: 50)
    replace_in("2026-01/statements.csv", "US,2026-01-01,2026-12-31", "US,2026-01-01,2026-02-28")
    replace_in("2026-01/statements.csv", "CA,2026-01-01,2026-12-31", "CA,2026-01-01,2026-06-30")
    add_rows("2026-01/statements.csv", [
      "FO-3,Foundry,block,US,2026-07-01,2027-06-30",
      "FL-10,Flow,pump,CN,2026-12-31,2027-12-31",
    ])
    write_file(
      "2026-02/production.csv",
      """
        date,model,variant,units
        2026-02-09,Sedan,,400
        2026-02-09,Sedan,Sport,100
        2026-02-23,Sedan,,500
        2026-02-27,Sedan,,0
        """,
    )
    add_rows("2026-02/parts.csv", ["Sport,Sedan,1", "Sport,cooler,1", "Sport,spoiler,1"])
    add_rows("2026-02/parts.csv", ["cooler,hose,1", "cooler,pump,2", "spoiler,hose,3"])
    add_rows("2026-02/prices.csv", ["hose,Tubo,60.01"])
    _ = output("rules rules.json --reason sport")
    load_both_months()
    scene()
  })
}

// What a report with one model prints from its sourcing room on.
fn from_room(command: Str) -> Text { output(command).cut_text("  Sourcing room: ").1 else "" }

// The example's statement for the seat ends on 2026-02-14, and this is the next.
table Renewal      | statement: Str                        | foreign_from: Str? {
  in_time          | "Comfy,seat,MX,2026-02-15,2026-12-31" | none
  for_ever         | "Comfy,seat,MX,2026-02-14,9999-12-31" | none
  a_day_late       | "Comfy,seat,MX,2026-02-16,2026-12-31" | "2026-02-15"
  a_day_short      | "Comfy,seat,MX,2026-02-15,2026-12-30" | "2026-12-31"
  another_supplier | "Cushy,seat,MX,2026-02-15,2026-12-31" | "2026-02-15"
  foreign_sooner   | "Comfy,seat,CN,2026-02-03,2026-02-03" | "2026-02-03"
  foreign_already  | "Comfy,seat,CN,2026-01-27,2026-12-31" | "2026-02-01"
}

test "after the example's January, the report shows the engine and the seat" with scenarios {
  with_example(() => {
    _ = output("load 2026-01 2026-01")
    expect from_room("report") == """
      1,309.09 a vehicle more can be foreign than in 2026-01

        Subassemblies nearest their thresholds on 2026-01-26 (1 of 1):
        Subassembly   Share  Threshold  Margin
        engine       76.00%     75.00%   50.00

        Parts that stop being regional (1 of 1):
        Supplier  Part  Foreign from  Covered in 2026-01
        Comfy     seat  2026-02-15          1,200,000.00

        Missing statements that matter most (1 of 1):
        Supplier  Part        From        To             Uncovered        Gain  Share with it
        Fab       controller  2026-01-12  2026-01-26  1,200,000.00  800,000.00         85.00%
      """
  })
}

test "a part is foreign from the first day that its statements leave it so" with scenarios {
  renewal = each(Renewal.all)
  with_example(() => {
    add_rows("2026-01/statements.csv", ["CO-4,{renewal.statement}"])
    _ = output("load 2026-01 2026-01")
    row = output("report").cut_text("  Comfy     seat  ").1
    expect row?.first_bytes(10) == renewal.foreign_from
  })
}

test "a part that's foreign just in a skipped month stops being regional" with scenarios {
  later = each("2026-03", "2026-12")
  with_example(() => {
    add_rows("2026-01/statements.csv", ["CO-4,Comfy,seat,MX,2026-03-01,2026-12-31"])
    _ = output("load 2026-01 2026-01")
    load_month(later, ["{later}-09,Sedan,500", "{later}-23,Sedan,500"], like: "2026-02")
    expect from_room("report") == """
      1,440.00 a vehicle more can be foreign than in {later}

        Subassemblies nearest their thresholds on {later}-23 (1 of 1):
        Subassembly   Share  Threshold  Margin
        engine       76.00%     75.00%   50.00

        Parts that stop being regional (1 of 1):
        Supplier  Part  Foreign from  Covered in {later}
        Comfy     seat  2026-02-15          1,200,000.00

        Missing statements that matter most (1 of 1):
        Supplier  Part        From        To             Uncovered          Gain  Share with it
        Fab       controller  2026-01-12  {later}-23  2,400,000.00  1,600,000.00         85.00%
      """
  })
}

test "the room is followed by what could use it up, in any of the month's vehicles" with scenarios {
  with_sport(() => {
    expect from_room("report") == """
      773.39 a vehicle more can be foreign than in 2026-02

        Subassemblies nearest their thresholds on 2026-02-23 (2 of 2):
        Subassembly   Share  Threshold  Margin
        engine       76.00%     75.00%   50.00
        cooler       79.99%     62.51%   52.46

        Parts that stop being regional (3 of 3):
        Supplier     Part  Foreign from  Covered in 2026-02
        Press Works  body  2026-03-01          6,000,000.00
        Comfy        seat  2026-03-01            600,000.00
        Flow         pump  2026-12-31            144,000.00

        Missing statements that matter most (3 of 3):
        Supplier  Part        From        To             Uncovered          Gain  Share with it
        Fab       controller  2026-01-12  2026-02-23  2,400,000.00  1,600,000.00         83.47%
        Comfy     seat        2026-02-23  2026-02-23    600,000.00    600,000.00         80.97%
        Tubo      hose        2026-02-09  2026-02-09     24,004.00     18,003.00         79.52%
      """
    expect from_room("report --top 1") == """
      773.39 a vehicle more can be foreign than in 2026-02

        Subassemblies nearest their thresholds on 2026-02-23 (1 of 2):
        Subassembly   Share  Threshold  Margin
        engine       76.00%     75.00%   50.00

        Parts that stop being regional (1 of 3):
        Supplier     Part  Foreign from  Covered in 2026-02
        Press Works  body  2026-03-01          6,000,000.00

        Missing statements that matter most (1 of 3):
        Supplier  Part        From        To             Uncovered          Gain  Share with it
        Fab       controller  2026-01-12  2026-02-23  2,400,000.00  1,600,000.00         83.47%
      """
  })
}

test "a subassembly that's exactly at its threshold is listed, with no margin" with scenarios {
  with_example(() => {
    add_rows("2026-01/statements.csv", ["CO-4,Comfy,seat,MX,2026-03-01,2026-12-31"])
    write_file("2026-02/production.csv", "date,model,units\n2026-02-09,Sedan,100\n")
    set_price("2026-02", "turbo", "850.00")
    load_both_months()
    expect from_room("report") == """
      1,321.10 a vehicle more can be foreign than in 2026-02

        Subassemblies nearest their thresholds on 2026-02-09 (1 of 1):
        Subassembly   Share  Threshold  Margin
        engine       75.00%     75.00%    0.00

        Missing statements that matter most (1 of 1):
        Supplier  Part        From        To             Uncovered        Gain  Share with it
        Fab       controller  2026-01-12  2026-02-09  1,320,000.00  880,000.00         85.00%
      """
  })
}

test "the example's engine can lose its margin of 50.00, but not a cent more" with scenarios {
  (turbo, share) = each(("850.00", "81.00%"), ("850.01", "74.74%"))
  with_example(() => {
    set_price("2026-01", "turbo", turbo)
    expect output("load 2026-01 2026-01").contains("2026-01 Sedan: {share}")
    expect output("report").contains("Subassemblies") == (turbo == "850.00")
  })
}

test "ties go by name, and what's worth nothing is left out" with scenarios {
  with_example(() => {
    // Each kit is worth just its one part, and no kit, part or supplier is in the others' order.
    kits = [
      ("kit-b", "nut", "Zed"),
      ("kit-c", "pin", "Ace"),
      ("kit-a", "rod", "Zed"),
      ("kit-d", "bar", "Zed"),
      ("kit-0", "tag", "Ace"),
    ]
    for (kit, part, supplier) in kits {
      set_subassembly_rule(kit, threshold: 50)
      parent = if kit == "kit-d" { "engine" } else { "Sedan" }
      add_rows("2026-01/parts.csv", ["{parent},{kit},1", "{kit},{part},1"])
      add_rows("2026-01/prices.csv", ["{part},{supplier},{if part == "tag" { 0 } else { 2 }}"])
      add_rows("2026-01/statements.csv", ["S-{part},{supplier},{part},US,2026-01-01,2026-06-30"])
    }

    _ = output("rules rules.json --reason kits")
    _ = output("load 2026-01 2026-01")
    expect from_room("report").split_text("\n\n").list()[1..3].join("\n") == """
        Subassemblies nearest their thresholds on 2026-01-26 (5 of 5):
        Subassembly    Share  Threshold  Margin
        kit-a        100.00%     50.00%    1.00
        kit-b        100.00%     50.00%    1.00
        kit-c        100.00%     50.00%    1.00
        kit-d        100.00%     50.00%    1.00
        engine        76.00%     75.00%   50.00
        Parts that stop being regional (5 of 5):
        Supplier  Part  Foreign from  Covered in 2026-01
        Comfy     seat  2026-02-15          1,200,000.00
        Ace       pin   2026-07-01              2,000.00
        Zed       bar   2026-07-01              2,000.00
        Zed       nut   2026-07-01              2,000.00
        Zed       rod   2026-07-01              2,000.00
      """
  })
}

test "a model with no sourcing room has no tables of what could use it up" with scenarios {
  with_example(() => {
    set_sedan_plan(2100)
    _ = output("rules rules.json --reason plan")
    load_both_months()
    expect output("report").contains(
      "none, even if all the rest is foreign\n\n  Missing statements that matter most (2 of 2):\n"
    )
  })
}
