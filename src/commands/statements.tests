// Statements that come late or are withdrawn, and the revisions that they cause.
import server/scenarios { run_command, write_file }
import ../main { late_statements, with_both_months, with_january }
import ./steps { expect_refused, output, unchanged }

test "a withdrawal reworks the subassembly in every month, and names itself" with scenarios {
  with_january(() => {
    _ = output("load 2026-02 feb")
    revisions = output("withdraw S-pump --reason 'failed its audit'")
    expect revisions == """
      #5 DATE Withdrew statement S-pump: failed its audit
        2026-01 Sedan is revised, because of the withdrawal of S-pump
          was 80.00% (80,000.00 of 100,000.00, 100 built)
          now 69.00% (69,000.00 of 100,000.00, 100 built)
          engine was originating in 100 of 100, and is now originating in 0 of 100
        2026-02 Sedan is revised, because of the withdrawal of S-pump
          was 80.00% (80,000.00 of 100,000.00, 100 built)
          now 69.00% (69,000.00 of 100,000.00, 100 built)
          engine was originating in 100 of 100, and is now originating in 0 of 100
      """
    expect output("history").ends_with(revisions)
    expect output("withdraw S-pump --reason again") == unchanged
    expect output("load 2026-01 jan")
      == "{unchanged}\nWarning: these statements stay withdrawn: S-pump"
    expect_refused("withdraw S-typo --reason audit", "there's no statement S-typo")
    expect run_command("withdraw S-seat").exit_code == 2
    expect run_command("withdraw S-seat --reason ' '").exit_code == 2
  })
}

test "a revision names just the late statements that made a difference" with scenarios {
  with_january(() => {
    write_file("feb/statements.csv", late_statements)
    disagreement = "Warning: these statements name different countries for the same days: S-again and S-seat for seat"
    expect output("load 2026-02 feb") == """
      #4 DATE Added 3 statements
        2026-01 Sedan is revised, because of statement S-chip
          was 80.00% (80,000.00 of 100,000.00, 100 built)
          now 88.00% (88,000.00 of 100,000.00, 100 built)
      #5 DATE Loaded 2026-02
        2026-02 Sedan: 80.00% (80,000.00 of 100,000.00, 100 built)
      {disagreement}
      """
    expect output("statements late.csv") == "{unchanged}\n{disagreement}"
  })
}

test "a statement for a part of an engine that's originating anyway isn't named" with scenarios {
  with_both_months(() => {
    _ = output("withdraw WI-4 --reason audit")
    write_file(
      "late.csv",
      """
        statement,supplier,part,country,from,to
        T-1,Wirbel,turbo,US,2026-01-01,2026-12-31
        C-4,Comfy,seat,MX,2026-02-15,2026-12-31
        """,
    )
    expect output("statements late.csv") == """
      #6 DATE Added 2 statements
        2026-02 Sedan is revised, because of statement C-4
          was 78.00% (15,600,000.00 of 20,000,000.00, 1,000 built)
          now 81.00% (16,200,000.00 of 20,000,000.00, 1,000 built)
      """
  })
}
