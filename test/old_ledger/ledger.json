{"sha256":"40e3cc70b49fe985fca0251c6981de7476755a3bbd3525a7a72705ee7df16973","journal":{"entries":[{"at":"2027-01-09T02:56:02.808379Z","event":{"rules_set":{"year":2026,"region":["US","CA","MX"],"models":{"Sedan":{"threshold":75.00,"planned_units":12000}},"subassemblies":{"engine":{"threshold":75.00,"roll_down":false}}}},"postings":[]},{"at":"2027-01-09T02:56:02.809677Z","event":{"statements_added":[{"id":"PW-1","supplier":"Press Works","part":"body","country":"US","from":"2026-01-01","to":"2026-12-31"},{"id":"AG-7","supplier":"Aichi Gear","part":"gearbox","country":"JP","from":"2026-01-01","to":"2026-12-31"},{"id":"CO-3","supplier":"Comfy","part":"seat","country":"MX","from":"2025-02-15","to":"2026-02-14"},{"id":"FO-2","supplier":"Foundry","part":"block","country":"CA","from":"2026-01-01","to":"2026-12-31"},{"id":"FL-9","supplier":"Flow","part":"pump","country":"MX","from":"2026-01-01","to":"2026-12-31"},{"id":"WI-4","supplier":"Wirbel","part":"turbo","country":"DE","from":"2026-01-01","to":"2026-12-31"}]},"postings":[]},{"at":"2027-01-09T02:56:02.809677Z","event":{"month_loaded":{"month":"2026-01","production":[{"date":"2026-01-12","model":"Sedan","units":450},{"date":"2026-01-26","model":"Sedan","units":550}],"parts":[{"parent":"Sedan","part":"body","quantity":1},{"parent":"Sedan","part":"controller","quantity":2},{"parent":"Sedan","part":"engine","quantity":1},{"parent":"Sedan","part":"gearbox","quantity":1},{"parent":"Sedan","part":"seat","quantity":4},{"parent":"engine","part":"block","quantity":1},{"parent":"engine","part":"controller","quantity":1},{"parent":"engine","part":"pump","quantity":1},{"parent":"engine","part":"turbo","quantity":1}],"prices":[{"part":"Sedan","price":20000.00},{"part":"block","supplier":"Foundry","price":2500.00},{"part":"body","supplier":"Press Works","price":6000.00},{"part":"controller","supplier":"Fab","price":400.00},{"part":"engine","price":5000.00},{"part":"gearbox","supplier":"Aichi Gear","price":3000.00},{"part":"pump","supplier":"Flow","price":120.00},{"part":"seat","supplier":"Comfy","price":300.00},{"part":"turbo","supplier":"Wirbel","price":800.00}]}},"postings":[{"month":"2026-01","model":"Sedan","figures":{"units":1000,"value":2000000000,"regional":1620000000,"subassemblies":{"engine":{"originating":1000,"short":0}}},"statements":[]}]},{"at":"2027-01-09T02:56:02.811459Z","event":{"month_loaded":{"month":"2026-02","production":[{"date":"2026-02-09","model":"Sedan","units":500},{"date":"2026-02-23","model":"Sedan","units":500}],"parts":[{"parent":"Sedan","part":"body","quantity":1},{"parent":"Sedan","part":"controller","quantity":2},{"parent":"Sedan","part":"engine","quantity":1},{"parent":"Sedan","part":"gearbox","quantity":1},{"parent":"Sedan","part":"seat","quantity":4},{"parent":"engine","part":"block","quantity":1},{"parent":"engine","part":"controller","quantity":1},{"parent":"engine","part":"pump","quantity":1},{"parent":"engine","part":"turbo","quantity":1}],"prices":[{"part":"Sedan","price":20000.00},{"part":"block","supplier":"Foundry","price":2500.00},{"part":"body","supplier":"Press Works","price":6000.00},{"part":"controller","supplier":"Fab","price":400.00},{"part":"engine","price":5000.00},{"part":"gearbox","supplier":"Aichi Gear","price":3000.00},{"part":"pump","supplier":"Flow","price":120.00},{"part":"seat","supplier":"Comfy","price":300.00},{"part":"turbo","supplier":"Wirbel","price":800.00}]}},"postings":[{"month":"2026-02","model":"Sedan","figures":{"units":1000,"value":2000000000,"regional":1560000000,"subassemblies":{"engine":{"originating":1000,"short":0}}},"statements":[]}]},{"at":"2027-01-09T02:56:02.812752Z","event":{"statement_withdrawn":["FL-9","failed its audit"]},"postings":[{"month":"2026-01","model":"Sedan","figures":{"units":1000,"value":2000000000,"regional":1488000000,"subassemblies":{"engine":{"originating":0,"short":1000}}},"statements":[]},{"month":"2026-02","model":"Sedan","figures":{"units":1000,"value":2000000000,"regional":1428000000,"subassemblies":{"engine":{"originating":0,"short":1000}}},"statements":[]}]},{"at":"2027-01-09T02:56:02.813827Z","event":{"statements_added":[{"id":"FL-10","supplier":"Flow","part":"pump","country":"MX","from":"2026-02-01","to":"2026-09-30"}]},"postings":[{"month":"2026-02","model":"Sedan","figures":{"units":1000,"value":2000000000,"regional":1560000000,"subassemblies":{"engine":{"originating":1000,"short":0}}},"statements":["FL-10"]}]},{"at":"2027-01-09T02:56:02.816913Z","event":{"rules_revised":[{"year":2026,"region":["US","CA","MX"],"models":{"Sedan":{"threshold":75.00,"planned_units":11000}},"subassemblies":{"engine":{"threshold":75.00,"roll_down":false}}},"a smaller plan"]},"postings":[]},{"at":"2027-01-09T02:56:02.819530Z","event":{"month_corrected":[{"month":"2026-02","production":[{"date":"2026-02-09","model":"Sedan","units":500},{"date":"2026-02-23","model":"Sedan","units":500}],"parts":[{"parent":"Sedan","part":"body","quantity":1},{"parent":"Sedan","part":"controller","quantity":2},{"parent":"Sedan","part":"engine","quantity":1},{"parent":"Sedan","part":"gearbox","quantity":1},{"parent":"Sedan","part":"seat","quantity":4},{"parent":"engine","part":"block","quantity":1},{"parent":"engine","part":"controller","quantity":1},{"parent":"engine","part":"pump","quantity":1},{"parent":"engine","part":"turbo","quantity":1}],"prices":[{"part":"Sedan","price":20000.00},{"part":"block","supplier":"Foundry","price":2500.00},{"part":"body","supplier":"Press Works","price":6000.00},{"part":"controller","supplier":"Fab","price":390.00},{"part":"engine","price":5000.00},{"part":"gearbox","supplier":"Aichi Gear","price":3000.00},{"part":"pump","supplier":"Flow","price":120.00},{"part":"seat","supplier":"Comfy","price":300.00},{"part":"turbo","supplier":"Wirbel","price":800.00}]},"final invoices"]},"postings":[{"month":"2026-02","model":"Sedan","figures":{"units":1000,"value":2000000000,"regional":1562000000,"subassemblies":{"engine":{"originating":1000,"short":0}}},"statements":[]}]}]}}