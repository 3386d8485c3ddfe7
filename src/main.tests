// These tests run the real main on a simulated machine.
import server/scenarios { CommandResult, run_command, start_command, write_file }

const there = "[km 0] [start] Osh\n[km 5] [finish] Mady\n"
const back = """
  [km 0] [start] Mady

  [km 5] [finish] Osh

  %% Reversed route: 5 km, 0 water stops.
  %% Longest gaps without water:
  %%   5 km, from the start at km 0 to the finish at km 5

  """

fn with_tool(scene: fn()) {
  scenarios.run(main, autostart: false, files: [("in", there)], scene)
}

test "the notes come from a file or from standard input" with scenarios {
  with_tool(() => {
    expect run_command("in") == CommandResult { stdout: back }
    expect run_command("", input: there) == CommandResult { stdout: back }
    expect run_command("-", input: there) == CommandResult { stdout: back }
    expect run_command("--help").stdout.contains("usage")
  })
}

test "three gaps are listed, unless --gaps gives another number" with scenarios {
  input = "[km 0] [start]\n" + "[+1 km] [water]\n".repeat(5) + "[+1 km] [finish]"
  with_tool(() => {
    expect run_command("", input: input).stdout.count("1 km, from") == 3
    expect run_command("--gaps 5", input: input).stdout.count("1 km, from") == 5
    expect run_command("--gaps 0 in").exit_code == 2
    expect run_command("--help").stdout.contains("(at least 1)")
  })
}

test "--carry takes a distance as a mark gives it, and prints it as elsewhere" with scenarios {
  (given, printed, count) = each(
    ("0", "0", 1),
    ("4.999", "4.999", 1),
    ("05", "5", 0),
    ("70.50", "70.5", 0),
    ("9223372036854775.807", "9223372036854775.807", 0),
  )
  advice = "\n%% Start full: 5 km to the finish at km 5".repeat(count)
  stdout = back.replace("Mady", "Mady{advice}") + "%% Gaps longer than {printed} km: {count}\n"
  with_tool(() => {
    expect run_command("--carry {given} in") == CommandResult { stdout }
  })
}

test "anything else after --carry is a wrong option" with scenarios {
  given = each("", "60km", "-1", "-0", "+1", "1,200", "1.2345", ".5", "2e1", "9223372036854776")
  with_tool(() => {
    for command in ["in --carry {given}", "in --carry={given}"] {
      result = run_command(command)
      expect result.exit_code == 2 and result.stdout == "" and result.stderr.contains("--carry")
    }
  })
}

test "--width wraps the notes, along with the other options" with scenarios {
  input = "[km 0] [start]\n[km 2] [water]\n[km 5] [finish] by the old depot"
  stdout = """
    [km 0] [start] by
    the old depot
    %% Start full: 3 km to water at km 3

    [km 3] [water]

    [km 5] [finish]

    %% Reversed route: 5 km, 1 water stop.
    %% Longest gaps without water:
    %%   3 km, from the start at km 0 to water at km 3
    %% Gaps longer than 2 km: 1

    """
  with_tool(() => {
    expect run_command("--width 20 --gaps 1 --carry 2", input: input) == CommandResult { stdout }
    expect run_command("--width 9223372036854775807", input: input) == run_command("", input: input)
  })
}

test "anything but a whole number from 20 on after --width is a wrong option" with scenarios {
  given = each("", "19", "0", "-32", "32.5", "32.0", "2e1", "32cm", "wide")
  with_tool(() => {
    for command in ["in --width {given}", "in --width={given}"] {
      result = run_command(command)
      expect result.exit_code == 2 and result.stdout == "" and result.stderr.contains("--width")
    }
  })
}

test "a mistake is reported with its line, and no notes are printed" with scenarios {
  with_tool(() => {
    expect run_command("", input: there + "[km 4]")
      == CommandResult { exit_code: 1, stderr: "reverse-route: line 3: km 4 comes after km 5\n" }
  })
}

test "input that can't be read ends the tool with 2" with scenarios {
  with_tool(() => {
    expect run_command("x")
      == CommandResult { exit_code: 2, stderr: "reverse-route: \"x\": no such file or folder\n" }
    write_file("latin", [0xe9])
    expect run_command("latin")
      == CommandResult { exit_code: 2, stderr: "reverse-route: the notes aren't UTF-8 text\n" }
  })
}

test "a reader that goes away ends the tool with 141" with scenarios {
  with_tool(() => {
    process = start_command("in")
    process.close_output()
    expect process.wait_for_exit(1m) == 141
  })
}
