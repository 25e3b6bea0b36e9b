// These tests run the real main on a simulated machine.
import server/scenarios { CommandResult, becomes_true, run_command, start_command }

fn with_tool(scene: fn()) {
  scenarios.run(main, autostart: false, files: [("in", "town\nTepic\n")], scene)
}

test "reads a file or standard input" with scenarios {
  with_tool(() => {
    expect run_command("in") == CommandResult { stdout: "town\nTepic\n" }
    expect run_command("", input: "\u{feff}\"town\"\r\n").stdout == "\u{feff}\"town\"\r\n"
    expect run_command("x")
      == CommandResult { exit_code: 2, stderr: "placetag: \"x\": no such file or folder\n" }
  })
}

test "a row comes out before the input ends" with scenarios {
  with_tool(() => {
    process = start_command("")
    process.type_text("town\nTepic\n")
    expect becomes_true(1s, () => process.stdout().contains("Tepic"))
    process.close_input()
    expect process.wait_for_exit(1m) == 0
  })
}

test "a reader that goes away ends the tool with 141" with scenarios {
  with_tool(() => {
    process = start_command("in")
    process.close_output()
    expect process.wait_for_exit(1m) == 141
  })
}
