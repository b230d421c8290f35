{"sha256":"b82f868c7c2254f245fbbfd7e8f838f85279044c5a9f2d7e26453da153b882e6","journal":{"entries":[{"at":"2027-01-09T06:50:41.807507Z","event":{"rules_set":{"year":2026,"region":["US","CA","MX"],"models":{"Sedan":{"threshold":75.00,"planned_units":12000}},"subassemblies":{"engine":{"threshold":75.00,"roll_down":false}}}},"postings":[]},{"at":"2027-01-09T06:50:41.809355Z","event":{"statements_added":[{"id":"PW-1","supplier":"Press Works","part":"body","country":"US","from":"2026-01-01","to":"2026-12-31"},{"id":"AG-7","supplier":"Aichi Gear","part":"gearbox","country":"JP","from":"2026-01-01","to":"2026-12-31"},{"id":"CO-3","supplier":"Comfy","part":"seat","country":"MX","from":"2025-02-15","to":"2026-02-14"},{"id":"FO-2","supplier":"Foundry","part":"block","country":"CA","from":"2026-01-01","to":"2026-12-31"},{"id":"FL-9","supplier":"Flow","part":"pump","country":"MX","from":"2026-01-01","to":"2026-12-31"},{"id":"WI-4","supplier":"Wirbel","part":"turbo","country":"DE","from":"2026-01-01","to":"2026-12-31"}]},"postings":[]},{"at":"2027-01-09T06:50:41.811063Z","event":{"month_loaded":{"month":"2026-01","production":[{"date":"2026-01-12","model":"Sedan","units":450},{"date":"2026-01-26","model":"Sedan","units":550}],"parts":[{"parent":"Sedan","part":"body","quantity":1},{"parent":"Sedan","part":"controller","quantity":2},{"parent":"Sedan","part":"engine","quantity":1},{"parent":"Sedan","part":"gearbox","quantity":1},{"parent":"Sedan","part":"seat","quantity":4},{"parent":"engine","part":"block","quantity":1},{"parent":"engine","part":"controller","quantity":1},{"parent":"engine","part":"pump","quantity":1},{"parent":"engine","part":"turbo","quantity":1}],"prices":[{"part":"Sedan","price":20000.00},{"part":"block","supplier":"Foundry","price":2500.00},{"part":"body","supplier":"Press Works","price":6000.00},{"part":"controller","supplier":"Fab","price":400.00},{"part":"engine","price":5000.00},{"part":"gearbox","supplier":"Aichi Gear","price":3000.00},{"part":"pump","supplier":"Flow","price":120.00},{"part":"seat","supplier":"Comfy","price":300.00},{"part":"turbo","supplier":"Wirbel","price":800.00}]}},"postings":[{"month":"2026-01","model":"Sedan","figures":{"units":1000,"value":2000000000,"regional":1620000000,"subassemblies":{"engine":{"originating":1000,"short":0}}},"statements":[]}]},{"at":"2027-01-09T06:50:41.812648Z","event":{"month_loaded":{"month":"2026-02","production":[{"date":"2026-02-09","model":"Sedan","units":500},{"date":"2026-02-23","model":"Sedan","units":500}],"parts":[{"parent":"Sedan","part":"body","quantity":1},{"parent":"Sedan","part":"controller","quantity":2},{"parent":"Sedan","part":"engine","quantity":1},{"parent":"Sedan","part":"gearbox","quantity":1},{"parent":"Sedan","part":"seat","quantity":4},{"parent":"engine","part":"block","quantity":1},{"parent":"engine","part":"controller","quantity":1},{"parent":"engine","part":"pump","quantity":1},{"parent":"engine","part":"turbo","quantity":1}],"prices":[{"part":"Sedan","price":20000.00},{"part":"block","supplier":"Foundry","price":2500.00},{"part":"body","supplier":"Press Works","price":6000.00},{"part":"controller","supplier":"Fab","price":400.00},{"part":"engine","price":5000.00},{"part":"gearbox","supplier":"Aichi Gear","price":3000.00},{"part":"pump","supplier":"Flow","price":120.00},{"part":"seat","supplier":"Comfy","price":300.00},{"part":"turbo","supplier":"Wirbel","price":800.00}]}},"postings":[{"month":"2026-02","model":"Sedan","figures":{"units":1000,"value":2000000000,"regional":1560000000,"subassemblies":{"engine":{"originating":1000,"short":0}}},"statements":[]}]},{"at":"2027-01-09T06:50:41.816464Z","event":{"statement_withdrawn":["FL-9","failed its audit"]},"postings":[{"month":"2026-01","model":"Sedan","figures":{"units":1000,"value":2000000000,"regional":1488000000,"subassemblies":{"engine":{"originating":0,"short":1000}}},"statements":[]},{"month":"2026-02","model":"Sedan","figures":{"units":1000,"value":2000000000,"regional":1428000000,"subassemblies":{"engine":{"originating":0,"short":1000}}},"statements":[]}]},{"at":"2027-01-09T06:50:41.819010Z","event":{"statements_added":[{"id":"FL-10","supplier":"Flow","part":"pump","country":"US","from":"2026-01-20","to":"2026-12-31"},{"id":"CO-4","supplier":"Comfy","part":"seat","country":"MX","from":"2026-02-15","to":"2026-12-31"},{"id":"PW-2","supplier":"Press Works","part":"body","country":"US","from":"2026-02-01","to":"2027-01-31"}]},"postings":[{"month":"2026-01","model":"Sedan","figures":{"units":1000,"value":2000000000,"regional":1560600000,"subassemblies":{"engine":{"originating":550,"short":450}}},"statements":["FL-10"]},{"month":"2026-02","model":"Sedan","figures":{"units":1000,"value":2000000000,"regional":1620000000,"subassemblies":{"engine":{"originating":1000,"short":0}}},"statements":["CO-4","FL-10"]}]},{"at":"2027-01-09T06:50:41.821798Z","event":{"month_corrected":[{"month":"2026-02","production":[{"date":"2026-02-09","model":"Sedan","units":500},{"date":"2026-02-23","model":"Sedan","units":520}],"parts":[{"parent":"Sedan","part":"body","quantity":1},{"parent":"Sedan","part":"controller","quantity":2},{"parent":"Sedan","part":"engine","quantity":1},{"parent":"Sedan","part":"gearbox","quantity":1},{"parent":"Sedan","part":"seat","quantity":4},{"parent":"engine","part":"block","quantity":1},{"parent":"engine","part":"controller","quantity":1},{"parent":"engine","part":"pump","quantity":1},{"parent":"engine","part":"turbo","quantity":1}],"prices":[{"part":"Sedan","price":20000.00},{"part":"block","supplier":"Foundry","price":2500.00},{"part":"body","supplier":"Press Works","price":6000.00},{"part":"controller","supplier":"Fab","price":400.00},{"part":"engine","price":5000.00},{"part":"gearbox","supplier":"Aichi Gear","price":3100.00},{"part":"pump","supplier":"Flow","price":120.00},{"part":"seat","supplier":"Comfy","price":300.00},{"part":"turbo","supplier":"Wirbel","price":800.00}]},"final invoices"]},"postings":[{"month":"2026-02","model":"Sedan","figures":{"units":1020,"value":2040000000,"regional":1642200000,"subassemblies":{"engine":{"originating":1020,"short":0}}},"statements":[]}]},{"at":"2027-01-09T06:50:41.824615Z","event":{"statement_ended":["CO-4","2026-02-20","the seat moves"]},"postings":[{"month":"2026-02","model":"Sedan","figures":{"units":1020,"value":2040000000,"regional":1579800000,"subassemblies":{"engine":{"originating":1020,"short":0}}},"statements":[]}]},{"at":"2027-01-09T06:50:41.827229Z","event":{"rules_revised":[{"year":2026,"region":["US","CA","MX"],"models":{"Sedan":{"threshold":75.00,"planned_units":13000}},"subassemblies":{"engine":{"threshold":75.00,"roll_down":true}}},"new ruling"]},"postings":[{"month":"2026-01","model":"Sedan","figures":{"units":1000,"value":2000000000,"regional":1395000000,"subassemblies":{"engine":{"originating":550,"short":450}}},"statements":[]}]}]}}