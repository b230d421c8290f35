Sedan in 2026, with a threshold of 75.00%

  Month    Built          Value       Regional   Share  Year to date  Revised by
  2026-01  1,000  20,000,000.00  19,200,000.00  96.00%        96.00%
  2026-02    500  16,000,000.00  14,100,000.00  88.12%        92.50%

  Running share: 92.50%, which meets the threshold
  Room so far: 6,300,000.00
  Still to build: 10,500, worth 336,000,000.00 at the average for 2026-02
  Share needed from now on: 73.13%
  Foreign value allowed from now on: 90,300,000.00
  Sourcing room: 4,800.00 a vehicle more can be foreign than in 2026-02

  Subassemblies nearest their thresholds on 2026-02-09 (1 of 1):
  Subassembly   Share  Threshold  Margin
  engine       76.00%     75.00%   50.00

  Parts that stop being regional (1 of 1):
  Supplier  Part  Foreign from  Covered in 2026-02
  Comfy     seat  2026-03-01            600,000.00

  Missing statements that matter most (1 of 1):
  Supplier  Part        From        To             Uncovered          Gain  Share with it
  Fab       controller  2026-01-12  2026-02-09  1,800,000.00  1,200,000.00         95.83%

Truck in 2026, with a threshold of 75.00%

  Month    Built         Value      Regional   Share  Year to date  Revised by
  2026-01      0          0.00          0.00       -             -
  2026-02    100  3,200,000.00  2,700,000.00  84.37%        84.37%

  Running share: 84.37%, which meets the threshold
  Room so far: 300,000.00
  Still to build: 900, worth 28,800,000.00 at the average for 2026-02
  Share needed from now on: 73.96%
  Foreign value allowed from now on: 7,500,000.00
  Sourcing room: 3,333.33 a vehicle more can be foreign than in 2026-02

  Subassemblies nearest their thresholds on 2026-02-23 (1 of 1):
  Subassembly   Share  Threshold  Margin
  engine       76.00%     75.00%   50.00

  Missing statements that matter most (2 of 2):
  Supplier  Part        From        To           Uncovered        Gain  Share with it
  Comfy     seat        2026-02-23  2026-02-23  120,000.00  120,000.00         88.12%
  Fab       controller  2026-02-23  2026-02-23  120,000.00   80,000.00         86.87%
