#1 2027-01-09 Set the rules for 2026
#2 2027-01-09 Added 6 statements
#3 2027-01-09 Loaded 2026-01
  2026-01 Sedan: 96.00% (19,200,000.00 of 20,000,000.00, 1,000 built)
#4 2027-01-09 Loaded 2026-02
  2026-02 Sedan: 88.12% (14,100,000.00 of 16,000,000.00, 500 built)
  2026-02 Truck: 84.37% (2,700,000.00 of 3,200,000.00, 100 built)
#5 2027-01-09 Ended statement CO-3 on 2026-12-31: renewed
