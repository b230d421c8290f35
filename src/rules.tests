const valid = `
  {"year": 2026, "region": ["US", "MX"],
   "models": {"Sedan": {"threshold": 62.5, "planned_units": 100}},
   "subassemblies": {"engine": {"threshold": 75, "roll_down": true}}}
  `

fn problem(was: Str, now: Str) -> Text {
  _ = parse("r.json", valid.replace(was, now)) catch e { return e.message }
  "accepted"
}

test "thresholds are read exactly" {
  rules = parse("r.json", valid)
  expect rules.models.get("Sedan") is some(sedan) and as_share(sedan.threshold) == 6250
  expect rules.subassemblies.get("engine") == SubassemblyRule { threshold: 75, roll_down: true }
}

test "rules that could be misread are refused" {
  expect problem("62.5", "62.505")
    == `r.json: "models.*.threshold, line 2": must have at most 2 digits after the point`
  expect problem("62.5", "100.01") == `r.json: "models.*.threshold, line 2": must be 0 to 100`
  expect problem("roll_down", "rolldown")
    == `r.json: "subassemblies.*": line 3: rolldown isn't allowed here. Did you mean roll_down?`
  expect problem(`"US", "MX"`, "") == "r.json: the region has no countries"
  expect problem(`{"Sedan"`, `{"Sedan": {"threshold": 1, "planned_units": 1}, "Sedan"`)
    == `r.json: "models.*, line 2": appears twice`
}
