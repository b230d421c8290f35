Sedan in 2026, with a threshold of 75.00%

  Month    Built          Value       Regional   Share  Year to date  Revised by
  2026-01  1,000  20,000,000.00  14,880,000.00  74.40%        74.40%  #5
  2026-02  1,000  20,000,000.00  15,620,000.00  78.10%        76.25%  #5 #6 #8

  Running share: 76.25%, which meets the threshold
  Room so far: 500,000.00
  Still to build: 9,000, worth 180,000,000.00 at the average for 2026-02
  Share needed from now on: 74.73%
  Foreign value allowed from now on: 45,500,000.00
  Sourcing room: 675.55 a vehicle more can be foreign than in 2026-02

  Subassemblies nearest their thresholds on 2026-02-23 (1 of 1):
  Subassembly   Share  Threshold  Margin
  engine       76.20%     75.00%   60.00

  Parts that stop being regional (2 of 2):
  Supplier  Part  Foreign from  Covered in 2026-02
  Comfy     seat  2026-03-01            600,000.00
  Flow      pump  2026-10-01            120,000.00

  Missing statements that matter most (3 of 3):
  Supplier  Part        From        To             Uncovered          Gain  Share with it
  Fab       controller  2026-01-12  2026-02-23  2,370,000.00  2,900,000.00         83.50%
  Flow      pump        2026-01-12  2026-01-26    120,000.00  1,320,000.00         79.55%
  Comfy     seat        2026-02-23  2026-02-23    600,000.00    600,000.00         77.75%
