// These tests run the real main on a simulated machine.
import server/scenarios { CommandResult, run_command }

fn with_tool(scene: fn()) {
  scenarios.run(main, autostart: false, files: [("bad.tensor", "input a\nx = a a\n")], scene)
}

test "a mistake is shown in its line, and exits with 1" with scenarios {
  with_tool(() => {
    stderr = "bad.tensor:2:7: expected an operator or the end of the line\n  x = a a\n        ^\n"
    expect run_command("bad.tensor") == CommandResult { exit_code: 1, stderr }
  })
}

test "a file that can't be read exits with 2" with scenarios {
  with_tool(() => {
    expect run_command("x")
      == CommandResult { exit_code: 2, stderr: "tensorloops: \"x\": no such file or folder\n" }
  })
}
