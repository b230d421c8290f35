// These tests run the real main on a simulated machine.
import server/scenarios { CommandResult, run_command }

const rules_json = `{"year": 2026, "region": ["US", "MX"], "models": {"Sedan": {"threshold": 75, "planned_units": 400}}}`

test "rules are read from a file" with scenarios {
  scenarios.run(main, autostart: false, files: [("rules.json", rules_json)], () => {
    expect run_command("rules rules.json")
      == CommandResult { stdout: "The rules for 2026 are valid.\n" }
    expect run_command("rules x")
      == CommandResult { exit_code: 1, stderr: "regional: x: no such file or folder\n" }
  })
}
