Sedan in 2026, with a threshold of 75.00%

  Month    Built          Value       Regional   Share  Year to date  Revised by
  2026-01  1,000  20,000,000.00  13,950,000.00  69.75%        69.75%  #5 #6 #9
  2026-02  1,020  20,400,000.00  15,798,000.00  77.44%        73.63%  #5 #6 #7 #8

  Running share: 73.63%, which is short of the threshold
  Shortfall so far: 552,000.00
  Still to build: 10,980, worth 219,600,000.00 at the average for 2026-02
  Share needed from now on: 75.26%
  Foreign value allowed from now on: 54,348,000.00
  Sourcing room: 437.96 a vehicle more can be foreign than in 2026-02

  Subassemblies nearest their thresholds on 2026-02-23 (1 of 1):
  Subassembly   Share  Threshold  Margin
  engine       76.00%     75.00%   50.00

  Parts that stop being regional (1 of 1):
  Supplier  Part  Foreign from  Covered in 2026-02
  Comfy     seat  2026-03-01            600,000.00

  Missing statements that matter most (3 of 3):
  Supplier  Part        From        To             Uncovered          Gain  Share with it
  Fab       controller  2026-01-12  2026-02-23  2,424,000.00  3,866,000.00         83.20%
  Flow      pump        2026-01-12  2026-01-12     54,000.00  2,250,000.00         79.20%
  Comfy     seat        2026-02-23  2026-02-23    624,000.00    624,000.00         75.17%
