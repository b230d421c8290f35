Sedan in 2026, with a threshold of 75.00%

  Still to build: 10,500 over 306 days, like those of 2026-02

  At the year's end           Value        Regional   Share           Room  Result  Meets if held until
  As things stand    372,000,000.00  316,800,000.00  85.16%  37,800,000.00  meets

Truck in 2026, with a threshold of 75.00%

  Still to build: 900 over 306 days, like those of 2026-02

  At the year's end          Value       Regional   Share          Room  Result  Meets if held until
  As things stand    32,000,000.00  27,000,000.00  84.37%  3,000,000.00  meets
