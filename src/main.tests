// These tests run the real main on a simulated machine.
import server/scenarios { CommandResult, run_command, start_command, write_file }

const there = "[km 0] [start] Osh\n[km 5] [finish] Mady\n"
const back = "[km 0] [start] Mady\n\n[km 5] [finish] Osh\n"

fn with_tool(scene: fn()) {
  scenarios.run(main, autostart: false, files: [("in", there)], scene)
}

test "the notes come from a file or from standard input" with scenarios {
  with_tool(() => {
    expect run_command("in") == CommandResult { stdout: back }
    expect run_command("", input: there) == CommandResult { stdout: back }
    expect run_command("-", input: there) == CommandResult { stdout: back }
    expect run_command("--help").stdout.contains("usage")
  })
}

test "a mistake is reported with its line, and no notes are printed" with scenarios {
  with_tool(() => {
    expect run_command("", input: there + "[km 4]")
      == CommandResult { exit_code: 1, stderr: "reverse-route: line 3: km 4 comes after km 5\n" }
  })
}

test "input that can't be read ends the tool with 2" with scenarios {
  with_tool(() => {
    expect run_command("x")
      == CommandResult { exit_code: 2, stderr: "reverse-route: \"x\": no such file or folder\n" }
    write_file("latin", [0xe9])
    expect run_command("latin")
      == CommandResult { exit_code: 2, stderr: "reverse-route: the notes aren't UTF-8 text\n" }
  })
}

test "a reader that goes away ends the tool with 141" with scenarios {
  with_tool(() => {
    process = start_command("in")
    process.close_output()
    expect process.wait_for_exit(1m) == 141
  })
}
