{"sha256":"aff3b75bc7f76351666fb909e908de381ef35516cd37266f7db66cef1d317d68","journal":{"entries":[{"at":"2027-01-09T06:00:23.572311Z","event":{"rules_set":{"year":2026,"region":["US","CA","MX"],"models":{"Truck":{"threshold":75.00,"planned_units":1000},"Sedan":{"threshold":75.00,"planned_units":12000}},"subassemblies":{"engine":{"threshold":75.00,"roll_down":false}}}},"postings":[]},{"at":"2027-01-09T06:00:23.573393Z","event":{"statements_added":[{"id":"PW-1","supplier":"Press Works","part":"body","country":"US","from":"2026-01-01","to":"2026-12-31"},{"id":"AG-7","supplier":"Aichi Gear","part":"gearbox","country":"JP","from":"2026-01-01","to":"2026-12-31"},{"id":"CO-3","supplier":"Comfy","part":"seat","country":"MX","from":"2025-02-15","to":"2026-02-14"},{"id":"FO-2","supplier":"Foundry","part":"block","country":"CA","from":"2026-01-01","to":"2026-12-31"},{"id":"FL-9","supplier":"Flow","part":"pump","country":"MX","from":"2026-01-01","to":"2026-12-31"},{"id":"WI-4","supplier":"Wirbel","part":"turbo","country":"DE","from":"2026-01-01","to":"2026-12-31"}]},"postings":[]},{"at":"2027-01-09T06:00:23.573393Z","event":{"month_loaded":{"month":"2026-01","production":[{"date":"2026-01-12","model":"Sedan","units":450},{"date":"2026-01-26","model":"Sedan","units":550}],"parts":[{"parent":"Sedan","part":"body","quantity":1},{"parent":"Sedan","part":"controller","quantity":2},{"parent":"Sedan","part":"engine","quantity":1},{"parent":"Sedan","part":"seat","quantity":4},{"parent":"engine","part":"block","quantity":1},{"parent":"engine","part":"controller","quantity":1},{"parent":"engine","part":"pump","quantity":1},{"parent":"engine","part":"turbo","quantity":1},{"parent":"gearbox","part":"gearbox","quantity":1}],"prices":[{"part":"Sedan","price":20000.00},{"part":"block","supplier":"Foundry","price":2500.00},{"part":"body","supplier":"Press Works","price":6000.00},{"part":"controller","supplier":"Fab","price":400.00},{"part":"engine","price":5000.00},{"part":"gearbox","supplier":"Aichi Gear","price":3000.00},{"part":"pump","supplier":"Flow","price":120.00},{"part":"seat","supplier":"Comfy","price":300.00},{"part":"turbo","supplier":"Wirbel","price":800.00}]}},"postings":[{"month":"2026-01","model":"Sedan","figures":{"units":1000,"value":2000000000,"regional":1920000000,"subassemblies":{"engine":{"originating":1000,"short":0}}},"statements":[]}]},{"at":"2027-01-09T06:00:23.574786Z","event":{"month_loaded":{"month":"2026-02","production":[{"date":"2026-02-09","model":"Sedan","variant":"LX","units":500},{"date":"2026-02-23","model":"Truck","variant":"LX","units":100}],"parts":[{"parent":"LX","part":"Sedan","quantity":1},{"parent":"LX","part":"Truck","quantity":1},{"parent":"Sedan","part":"body","quantity":1},{"parent":"Sedan","part":"controller","quantity":2},{"parent":"Sedan","part":"engine","quantity":1},{"parent":"Sedan","part":"gearbox","quantity":1},{"parent":"Sedan","part":"seat","quantity":4},{"parent":"Truck","part":"body","quantity":2},{"parent":"engine","part":"block","quantity":1},{"parent":"engine","part":"controller","quantity":1},{"parent":"engine","part":"pump","quantity":1},{"parent":"engine","part":"turbo","quantity":1}],"prices":[{"part":"Sedan","price":20000.00},{"part":"block","supplier":"Foundry","price":2500.00},{"part":"body","supplier":"Press Works","price":6000.00},{"part":"controller","supplier":"Fab","price":400.00},{"part":"engine","price":5000.00},{"part":"gearbox","supplier":"Aichi Gear","price":3000.00},{"part":"pump","supplier":"Flow","price":120.00},{"part":"seat","supplier":"Comfy","price":300.00},{"part":"turbo","supplier":"Wirbel","price":800.00}]}},"postings":[{"month":"2026-02","model":"Sedan","figures":{"units":500,"value":1600000000,"regional":1410000000,"subassemblies":{"engine":{"originating":500,"short":0}}},"statements":[]},{"month":"2026-02","model":"Truck","figures":{"units":100,"value":320000000,"regional":270000000,"subassemblies":{"engine":{"originating":100,"short":0}}},"statements":[]}]},{"at":"2027-01-09T06:00:23.576006Z","event":{"statement_ended":["CO-3","2026-12-31","renewed"]},"postings":[]}]}}