// Correcting a month's files, and revising a year's rules.
import server/scenarios { write_file }
import ../main { with_january }
import ../samples { rules_json }
import ./steps {
  edit_rules, expect_refused, load_month, output, set_price, set_sedan_plan, set_subassembly_rule,
  unchanged,
}

test "a correction needs a reason, and says what it changed" with scenarios {
  with_january(() => {
    set_price("jan", "chip", "100.01")
    set_price("jan", "block", "180.00")
    expect_refused(
      "load 2026-01 jan",
      "2026-01 was reported from other files; to correct it, give a --reason",
    )
    expect output("load 2026-01 jan --reason 'final invoices'") == """
      #4 DATE Corrected 2026-01: final invoices
        changed price or supplier: block, chip
        2026-01 Sedan is revised, because of the corrected files
          was 80.00% (80,000.00 of 100,000.00, 100 built)
          now 69.99% (69,997.00 of 100,000.00, 100 built)
          engine was originating in 100 of 100, and is now originating in 0 of 100
      """
    expect output("load 2026-01 jan") == unchanged
  })
}

test "a correction can take away all of a model's production" with scenarios {
  with_january(() => {
    write_file("jan/production.csv", "date,model,units\n")
    expect output("load 2026-01 jan --reason strike") == """
      #4 DATE Corrected 2026-01: strike
        changed production: Sedan on 2026-01-10, Sedan on 2026-01-20
        2026-01 Sedan is revised, because of the corrected files
          was 80.00% (80,000.00 of 100,000.00, 100 built)
          now none built
          engine was originating in 100 of 100, and is now not tested
      """
  })
}

test "revised rules need a reason, and rework the year" with scenarios {
  with_january(() => {
    write_file("rules.json", rules_json.replace("Sedan", "Coupe"))
    expect_refused(
      "rules rules.json --reason rename",
      "Sedan was built in 2026-01, but isn't a model in the rules",
    )

    write_file("rules.json", rules_json)
    set_subassembly_rule("engine", threshold: 80, roll_down: true)
    set_sedan_plan(500)
    expect_refused(
      "rules rules.json",
      "2026 already has other rules; to revise them, give a --reason",
    )
    expect output("rules rules.json --reason 'new ruling'") == """
      #4 DATE Revised the rules for 2026: new ruling
        the rule for Sedan was 75.00% with 400 planned, and is now 75.00% with 500 planned
        the rule for engine was 75.00%, and is now 80.00% with roll-down
        2026-01 Sedan is revised, because of the revised rules
          was 80.00% (80,000.00 of 100,000.00, 100 built)
          now 40.00% (40,000.00 of 100,000.00, 100 built)
          engine was originating in 100 of 100, and is now originating in 0 of 100
      """
  })
}

test "with two years on file, a revision keeps to its own year and month" with scenarios {
  with_january(() => {
    edit_rules(given => { given.year = 2027 })
    set_sedan_plan(900)
    _ = output("rules rules.json")
    load_month("2027-01", ["2027-01-05,Sedan,100"], like: "feb")

    write_file("rules.json", rules_json)
    set_subassembly_rule("engine", threshold: 80)
    expect output("rules rules.json --reason ruling") == """
      #6 DATE Revised the rules for 2026: ruling
        the rule for engine was 75.00%, and is now 80.00%
        2026-01 Sedan is revised, because of the revised rules
          was 80.00% (80,000.00 of 100,000.00, 100 built)
          now 70.00% (70,000.00 of 100,000.00, 100 built)
          engine was originating in 100 of 100, and is now originating in 0 of 100
      """

    set_price("jan", "Sedan", "1200.00")
    expect output("load 2026-01 jan --reason invoices") == """
      #7 DATE Corrected 2026-01: invoices
        changed price or supplier: Sedan
        2026-01 Sedan is revised, because of the corrected files
          was 70.00% (70,000.00 of 100,000.00, 100 built)
          now 75.00% (90,000.00 of 120,000.00, 100 built)
      """

    // The report is for the latest year by default, and the statements ended with 2026.
    expect output("report").lines()[3]
      == "  2027-01    100  100,000.00  30,000.00  30.00%        30.00%"
    expect output("report --year 2026").lines()[3]
      == "  2026-01    100  120,000.00  90,000.00  75.00%        75.00%  #6 #7"
  })
}
