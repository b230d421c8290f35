// Giving a statement a new last day.
import server/scenarios { run_command }
import ../main { load_both_months, with_both_months, with_example, with_january }
import ./steps { add_rows, expect_refused, output, unchanged }

// The example's two months, with a statement that the turbo comes from the US in December.
fn with_turbo_moving(scene: fn()) {
  with_example(() => {
    add_rows("2026-01/statements.csv", ["WI-5,Wirbel,turbo,US,2026-12-01,2026-12-31"])
    load_both_months()
    scene()
  })
}

test "ending a statement after the loaded months revises none of them" with scenarios {
  with_turbo_moving(() => {
    expect output("end FL-9 2026-06-30 --reason 'the pump moves abroad'")
      == "Statement FL-9 now ends on 2026-06-30."
    expect output("history")
      .ends_with("\n#5 DATE Ended statement FL-9 on 2026-06-30: the pump moves abroad")
    expect output("report") == """
      Sedan in 2026, with a threshold of 75.00%

        Month    Built          Value       Regional   Share  Year to date  Revised by
        2026-01  1,000  20,000,000.00  16,200,000.00  81.00%        81.00%
        2026-02  1,000  20,000,000.00  15,600,000.00  78.00%        79.50%

        Running share: 79.50%, which meets the threshold
        Room so far: 1,800,000.00
        Still to build: 10,000, worth 200,000,000.00 at the average for 2026-02
        Share needed from now on: 74.10%
        Foreign value allowed from now on: 51,800,000.00
        Sourcing room: 780.00 a vehicle more can be foreign than in 2026-02

        Subassemblies nearest their thresholds on 2026-02-23 (1 of 1):
        Subassembly   Share  Threshold  Margin
        engine       76.00%     75.00%   50.00

        Parts that stop being regional (2 of 2):
        Supplier  Part  Foreign from  Covered in 2026-02
        Comfy     seat  2026-03-01            600,000.00
        Flow      pump  2026-07-01            120,000.00

        Missing statements that matter most (2 of 2):
        Supplier  Part        From        To             Uncovered          Gain  Share with it
        Fab       controller  2026-01-12  2026-02-23  2,400,000.00  1,600,000.00         83.50%
        Comfy     seat        2026-02-23  2026-02-23    600,000.00    600,000.00         81.00%
      """
  })
}

test "a move can be put off, and the export can go on listing the first dates" with scenarios {
  with_turbo_moving(() => {
    _ = output("end FL-9 2026-06-30 --reason 'the pump moves abroad'")
    expect output("end FL-9 2026-11-20 --reason 'the move is put off'")
      == "Statement FL-9 now ends on 2026-11-20."
    expect output("statements 2026-01/statements.csv").ends_with("WI-4 and WI-5 for turbo")
    expect output("end WI-4 2026-11-30 --reason 'the turbo moves to the US'")
      == "Statement WI-4 now ends on 2026-11-30."
    expect output("statements 2026-01/statements.csv") == unchanged
    expect output("load 2026-01 2026-01") == unchanged
    expect output("project") == """
      Sedan in 2026, with a threshold of 75.00%

        Still to build: 10,000 over 306 days, like those of 2026-02

        At the year's end           Value        Regional   Share          Room  Result  Meets if held until
        As things stand    240,000,000.00  181,368,627.45  75.57%  1,368,627.45  meets
      """
    expect output("end FL-9 2026-11-20 --reason 'a second notice'") == unchanged
  })
}

test "an end prints its revisions after its own line" with scenarios {
  with_both_months(() => {
    expect output("end FL-9 2026-01-20 --reason 'the pump moved abroad'") == """
      Statement FL-9 now ends on 2026-01-20.
        2026-01 Sedan is revised, because of the ending of FL-9 on 2026-01-20
          was 81.00% (16,200,000.00 of 20,000,000.00, 1,000 built)
          now 77.37% (15,474,000.00 of 20,000,000.00, 1,000 built)
          engine was originating in 1,000 of 1,000, and is now originating in 450 of 1,000
        2026-02 Sedan is revised, because of the ending of FL-9 on 2026-01-20
          was 78.00% (15,600,000.00 of 20,000,000.00, 1,000 built)
          now 71.40% (14,280,000.00 of 20,000,000.00, 1,000 built)
          engine was originating in 1,000 of 1,000, and is now originating in 0 of 1,000
      """
  })
}

test "an end in a loaded month revises it, and so does putting that end off" with scenarios {
  with_january(() => {
    ended = output("end S-pump 2026-01-10 --reason moved")
    expect output("load 2026-02 feb").contains("2026-02 Sedan: 69.00%")
    put_off = output("end S-pump 2026-02-04 --reason 'put off'")
    entries = output("history")
    lines = entries.lines()
    expect ended == "Statement S-pump now ends on 2026-01-10.\n{lines[5..9].join("\n")}"
    expect put_off == "Statement S-pump now ends on 2026-02-04.\n{lines[12..].join("\n")}"
    expect lines[4..].join("\n") == """
      #4 DATE Ended statement S-pump on 2026-01-10: moved
        2026-01 Sedan is revised, because of the ending of S-pump on 2026-01-10
          was 80.00% (80,000.00 of 100,000.00, 100 built)
          now 75.60% (75,600.00 of 100,000.00, 100 built)
          engine was originating in 100 of 100, and is now originating in 60 of 100
      #5 DATE Loaded 2026-02
        2026-02 Sedan: 69.00% (69,000.00 of 100,000.00, 100 built)
      #6 DATE Ended statement S-pump on 2026-02-04: put off
        2026-01 Sedan is revised, because of the ending of S-pump on 2026-02-04
          was 75.60% (75,600.00 of 100,000.00, 100 built)
          now 80.00% (80,000.00 of 100,000.00, 100 built)
          engine was originating in 60 of 100, and is now originating in 100 of 100
      """
    expect output("report").lines()[3].ends_with("80.00%  #4 #6")
  })
}

test "an end doesn't lengthen a part's cover, and warns of that" with scenarios {
  last_day = each("2026-02-15", "2026-12-31")
  with_example(() => {
    add_rows("2026-01/statements.csv", ["CO-3,Comfy,mat,MX,2026-01-01,2026-12-31"])
    load_both_months()
    before = (output("report"), output("project"))
    warning =
      "Warning: a statement can't be lengthened, so CO-3 still ends sooner for these parts: seat"
    expect output("end CO-3 {last_day} --reason moved")
      == "Statement CO-3 now ends on {last_day}.\n{warning}"
    expect output("end CO-3 {last_day} --reason again") == "{unchanged}\n{warning}"
    expect (output("report"), output("project")) == before
    expect output("end CO-3 2026-02-14 --reason moved") == "Statement CO-3 now ends on 2026-02-14."
  })
}

test "an end that's after the `to` of all of a statement's parts is refused" with scenarios {
  last_day = each("2026-02-15", "2026-12-31")
  with_example(() => {
    add_rows("2026-01/statements.csv", ["CO-3,Comfy,mat,MX,2026-01-01,2026-01-31"])
    _ = output("load 2026-01 2026-01")
    expect_refused(
      "end CO-3 {last_day} --reason renewed",
      "statement CO-3 covers no part after 2026-02-14, and can't be lengthened; add a new one",
    )
  })
}

test "putting an end off warns of different countries, after any parts that end sooner"
    with scenarios {
  with_example(() => {
    add_rows("2026-01/statements.csv", ["FL-9,Flow,hose,MX,2026-01-01,2026-07-31"])
    _ = output("load 2026-01 2026-01")
    _ = output("end FL-9 2026-06-30 --reason 'the pump moves abroad'")
    add_rows("2026-01/statements.csv", ["FL-10,Flow,pump,CN,2026-07-01,2026-12-31"])
    expect not output("statements 2026-01/statements.csv").contains("Warning")

    both = """
      Warning: a statement can't be lengthened, so FL-9 still ends sooner for these parts: hose
      Warning: these statements name different countries for the same days: FL-10 and FL-9 for pump
      """
    put_off = "end FL-9 2026-08-31 --reason 'the move is put off'"
    expect output(put_off) == "Statement FL-9 now ends on 2026-08-31.\n{both}"
    expect output(put_off) == "{unchanged}\n{both}"
  })
}

test "an ended statement can be withdrawn, and then can't be ended again" with scenarios {
  with_january(() => {
    _ = output("end S-pump 2026-06-30 --reason moved")
    expect output("withdraw S-pump --reason audit").contains("now 69.00%")
    day = each("2026-06-30", "2026-07-31")
    expect_refused("end S-pump {day} --reason moved", "statement S-pump has been withdrawn")
  })
}

test "an end needs a statement that's on file, a date and a reason" with scenarios {
  with_january(() => {
    expect_refused("end FL-99 2026-06-30 --reason moved", "there's no statement FL-99")
    rest = each(
      "2026-06-31 --reason moved",
      "2026-06 --reason moved",
      "--reason moved",
      "2026-06-30",
      "2026-06-30 --reason ' '",
    )
    expect run_command("end S-pump {rest}").exit_code == 2
  })
}
