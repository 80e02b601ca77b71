// These tests run the real main on a simulated machine.
import server/scenarios { CommandResult, run_command, write_file }

const two_stages = `
  {"deadline_seconds": 20, "stages": [
    {"name": "sonar", "command": ["sonar"]},
    {"name": "record", "command": ["record"]}
  ]}
  `

fn with_chain(chain_file: Str, scene: fn()) {
  scenarios.run(main, autostart: false, files: [("chain.json", chain_file.bytes)], scene)
}

test "a chain file is read" with scenarios {
  with_chain(two_stages, () => {
    expect run_command("run chain.json") == CommandResult { stdout: "sonar | record\n" }
  })
}

table Mistake       | right: Str  | wrong: Str      | message: Str {
  short_deadline    | "20"        | "3"             | "the deadline is too short"
  negative_deadline | "20"        | "-20"           | "can't be negative"
  unknown_field     | "20"        | `20, "save": 1` | "save"
  no_program        | `["sonar"]` | "[]"            | "has to name a program"
  path_as_name      | `"sonar",`  | `"../sonar",`   | "letters, digits"
  repeated_name     | `"sonar",`  | `"record",`     | "two stages are named record"
}

test "a mistake in the chain file is explained" with scenarios {
  with_chain("", () => {
    for mistake in Mistake.all {
      write_file("chain.json", two_stages.replace(mistake.right, mistake.wrong))
      result = run_command("run chain.json")
      expect result.exit_code == 2 and result.stderr.contains(mistake.message)
    }
  })
}
