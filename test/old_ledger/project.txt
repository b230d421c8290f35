Sedan in 2026, with a threshold of 75.00%

  Still to build: 9,000 over 306 days, like those of 2026-02

  At the year's end           Value        Regional   Share           Room  Result  Meets if held until
  As things stand    220,000,000.00  162,135,294.11  73.69%  -2,864,705.89  SHORT
