#1 2027-01-09 Set the rules for 2026
#2 2027-01-09 Added 6 statements
#3 2027-01-09 Loaded 2026-01
  2026-01 Sedan: 81.00% (16,200,000.00 of 20,000,000.00, 1,000 built)
#4 2027-01-09 Loaded 2026-02
  2026-02 Sedan: 78.00% (15,600,000.00 of 20,000,000.00, 1,000 built)
#5 2027-01-09 Withdrew statement FL-9: failed its audit
  2026-01 Sedan is revised, because of the withdrawal of FL-9
    was 81.00% (16,200,000.00 of 20,000,000.00, 1,000 built)
    now 74.40% (14,880,000.00 of 20,000,000.00, 1,000 built)
    engine was originating in 1,000 of 1,000, and is now originating in 0 of 1,000
  2026-02 Sedan is revised, because of the withdrawal of FL-9
    was 78.00% (15,600,000.00 of 20,000,000.00, 1,000 built)
    now 71.40% (14,280,000.00 of 20,000,000.00, 1,000 built)
    engine was originating in 1,000 of 1,000, and is now originating in 0 of 1,000
#6 2027-01-09 Added 3 statements
  2026-01 Sedan is revised, because of statement FL-10
    was 74.40% (14,880,000.00 of 20,000,000.00, 1,000 built)
    now 78.03% (15,606,000.00 of 20,000,000.00, 1,000 built)
    engine was originating in 0 of 1,000, and is now originating in 550 of 1,000
  2026-02 Sedan is revised, because of statements CO-4, FL-10
    was 71.40% (14,280,000.00 of 20,000,000.00, 1,000 built)
    now 81.00% (16,200,000.00 of 20,000,000.00, 1,000 built)
    engine was originating in 0 of 1,000, and is now originating in 1,000 of 1,000
#7 2027-01-09 Corrected 2026-02: final invoices
  changed production: Sedan on 2026-02-23
  changed price or supplier: gearbox
  2026-02 Sedan is revised, because of the corrected files
    was 81.00% (16,200,000.00 of 20,000,000.00, 1,000 built)
    now 80.50% (16,422,000.00 of 20,400,000.00, 1,020 built)
    engine was originating in 1,000 of 1,000, and is now originating in 1,020 of 1,020
#8 2027-01-09 Ended statement CO-4 on 2026-02-20: the seat moves
  2026-02 Sedan is revised, because of the ending of CO-4 on 2026-02-20
    was 80.50% (16,422,000.00 of 20,400,000.00, 1,020 built)
    now 77.44% (15,798,000.00 of 20,400,000.00, 1,020 built)
#9 2027-01-09 Revised the rules for 2026: new ruling
  the rule for Sedan was 75.00% with 12,000 planned, and is now 75.00% with 13,000 planned
  the rule for engine was 75.00%, and is now 75.00% with roll-down
  2026-01 Sedan is revised, because of the revised rules
    was 78.03% (15,606,000.00 of 20,000,000.00, 1,000 built)
    now 69.75% (13,950,000.00 of 20,000,000.00, 1,000 built)
