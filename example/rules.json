{
  "year": 2026,
  "region": ["US", "CA", "MX"],
  "models": { "Sedan": { "threshold": 75, "planned_units": 12000 } },
  "subassemblies": { "engine": { "threshold": 75, "roll_down": false } }
}
