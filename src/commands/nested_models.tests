// A model that's a part of its own variant, and so is both a vehicle and a subassembly.
import server/scenarios
import ../main { load_both_months, with_example }
import ./steps { add_rows, output, set_subassembly_rule, try_options, write_options, write_rows }

// February's Sport holds a Sedan, which has a subassembly's rule too, and a kit of free tags.
fn with_sedan_in_sport(scene: fn()) {
  with_example(() => {
    set_subassembly_rule("kit", threshold: 50)
    set_subassembly_rule("Sedan", threshold: 70)
    write_rows("2026-02/production.csv", [
      "date,model,variant,units",
      "2026-02-09,Sedan,,500",
      "2026-02-09,Sedan,Sport,200",
      "2026-02-23,Sedan,,500",
    ])
    add_rows("2026-02/parts.csv", ["Sport,Sedan,1", "Sport,kit,1", "Sport,seat,1", "kit,tag,2"])
    add_rows("2026-02/prices.csv", ["tag,Ace,0"])
    _ = output("rules rules.json --reason sport")
    load_both_months()
    scene()
  })
}

test "a model that's inside its variant has a margin, and a free kit has none" with scenarios {
  with_sedan_in_sport(() => {
    expect output("report") == """
      Sedan in 2026, with a threshold of 75.00%

        Month    Built          Value       Regional   Share  Year to date  Revised by
        2026-01  1,000  20,000,000.00  16,200,000.00  81.00%        81.00%
        2026-02  1,200  24,060,000.00  19,660,000.00  81.71%        81.38%

        Running share: 81.38%, which meets the threshold
        Room so far: 2,815,000.00
        Still to build: 9,800, worth 196,490,000.00 at the average for 2026-02
        Share needed from now on: 73.57%
        Foreign value allowed from now on: 51,937,500.00
        Sourcing room: 1,633.07 a vehicle more can be foreign than in 2026-02

        Subassemblies nearest their thresholds on 2026-02-23 (2 of 2):
        Subassembly   Share  Threshold    Margin
        engine       76.00%     75.00%     50.00
        Sedan        75.00%     70.00%  1,000.00

        Parts that stop being regional (1 of 1):
        Supplier  Part  Foreign from  Covered in 2026-02
        Comfy     seat  2026-03-01            900,000.00

        Missing statements that matter most (2 of 2):
        Supplier  Part        From        To             Uncovered          Gain  Share with it
        Fab       controller  2026-01-12  2026-02-23  2,640,000.00  1,600,000.00         85.02%
        Comfy     seat        2026-02-23  2026-02-23    600,000.00    600,000.00         82.75%
      """
  })
}

test "an option can tip a model that's inside its variant, or a free kit" with scenarios {
  with_sedan_in_sport(() => {
    write_options([
      "priced tag,tag,2026-04-01,,5.00",
      "local tag,tag,2026-04-01,US,5.00",
      "body abroad,body,2026-12-01,CN,",
    ])
    expect output(try_options) == """
      Sedan in 2026, with a threshold of 75.00%

        Still to build: 9,800 over 306 days, like those of 2026-02

        At the year's end           Value        Regional   Share           Room  Result  Meets if held until
        As things stand    240,550,000.00  191,026,666.66  79.41%  10,614,166.66  meets
        priced tag         240,564,678.64  191,026,666.66  79.40%  10,603,157.68  meets
        local tag          240,564,678.64  191,041,345.31  79.41%  10,617,836.33  meets
        body abroad        240,550,000.00  184,242,461.87  76.59%   3,829,961.87  meets

        Subassemblies that change status:
        Option       Subassembly  From        Status
        priced tag   kit          2026-04-01  not originating
        body abroad  Sedan        2026-12-01  not originating
      """
  })
}
