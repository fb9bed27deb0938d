// These tests run the real main on a simulated machine.
import server/scenarios { CommandResult, run_command }

const tuesday: Str = embed "../examples/tuesday.txt"

fn with_tool(scene: fn()) { scenarios.run(main, autostart: false, scene: scene) }

test "a class is read from standard input" with scenarios {
  with_tool(() => {
    expect run_command("-", input: tuesday).stdout.starts_with("Tuesday morning: 4 clients")
  })
}

test "a mistake in the file exits with 1, and a file that can't be read with 2" with scenarios {
  with_tool(() => {
    expect run_command("-", input: "\n[class")
      == CommandResult { exit_code: 1, stderr: "circuit: line 2: a heading ends with ']'\n" }
    expect run_command("-", input: [0xff])
      == CommandResult { exit_code: 1, stderr: "circuit: the class file isn't UTF-8 text\n" }
    expect run_command("x")
      == CommandResult { exit_code: 2, stderr: "circuit: \"x\": no such file or folder\n" }
    expect run_command("").exit_code == 2
  })
}
