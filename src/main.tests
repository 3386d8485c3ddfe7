// These tests run the real main on a simulated machine.
import server/scenarios { CommandResult, run_command, start_command, write_file }

const there = "[km 0] [start] Osh\n[km 5] [finish] Mady\n"
const back = """
  [km 0] [start] Mady

  [km 5] [finish] Osh

  %% Reversed route: 5 km, 0 water stops.
  %% Longest gaps without water:
  %%   5 km, from the start at km 0 to the finish at km 5

  """

fn with_tool(scene: fn()) {
  scenarios.run(main, autostart: false, files: [("in", there)], scene)
}

test "the notes come from a file or from standard input" with scenarios {
  with_tool(() => {
    expect run_command("in") == CommandResult { stdout: back }
    expect run_command("", input: there) == CommandResult { stdout: back }
    expect run_command("-", input: there) == CommandResult { stdout: back }
    expect run_command("--help").stdout.contains("usage")
  })
}

test "the example in README.md runs as shown" with scenarios {
  input = """
    [km 0] [start on Lenin Avenue] in Osh.
    [km 4] At the mosque, [turn left onto M41]. There's [water on the right: a tap].
    [km 24] The [climb begins: no shade]. Tea house after the bridge.
    [km 61] The [climb ends] at the pass. [finish]

    """
  stdout = """
    [km 0] The [descent begins: no shade] at the pass. [start on M41]

    [km 37] The [descent ends]. Tea house after the bridge.
    %% Check, not reversed: "after"

    [km 57] At the mosque, [turn right onto Lenin Avenue]. There's [water on the left: a tap].

    [km 61] [finish] in Osh.

    %% Reversed route: 61 km, 1 water stop.
    %% Longest gaps without water:
    %%   57 km, from the start at km 0 to water at km 57
    %%   4 km, from water at km 57 to the finish at km 61

    """
  with_tool(() => {
    expect run_command("", input: input) == CommandResult { stdout }
  })
}

test "a file in a folder is reversed, with its named and unnamed roads" with scenarios {
  text = """
    [km 0] [start on Lenin Street] at the bazaar.
    [km 1.5] At the mosque, [turn sharp left onto M41].
    [km 4] At the fork, [bear right].
    [km 9] At the crossroads, [go straight onto the Old Road].
    [km 12] [finish] at the depot.

    """
  stdout = """
    [km 0] [start on the Old Road] at the depot.

    [km 3] At the crossroads, [go straight].

    [km 8] At the fork, [bear left onto M41].

    [km 10.5] At the mosque, [turn sharp right onto Lenin Street].

    [km 12] [finish] at the bazaar.

    %% Reversed route: 12 km, 0 water stops.
    %% Longest gaps without water:
    %%   12 km, from the start at km 0 to the finish at km 12

    """
  with_tool(() => {
    write_file("notes/osh.txt", text)
    expect run_command("notes/osh.txt") == CommandResult { stdout }
  })
}

test "part of a longer road is reversed, with its remarks and its longest gap" with scenarios {
  input = """
    Part two.

    [km 200] [start] Gulcha.
    [+0.125 km] [water on the right: a pump]
    [+0 km] A shop [[shut on Mondays]].

    A lake on the [left].

    A ruin.

    [KM 212.50] [Finish] Sopu-Korgon.

    Good luck.

    """
  stdout = """
    Part two.

    [km 0] [start] Sopu-Korgon.

    A lake on the [right].

    A ruin.

    [km 12.375] A shop [[shut on Mondays]].

    [km 12.375] [water on the left: a pump]

    [km 12.5] [finish] Gulcha.

    Good luck.

    %% Reversed route: 12.5 km, 1 water stop.
    %% Longest gaps without water:
    %%   12.375 km, from the start at km 0 to water at km 12.375

    """
  with_tool(() => {
    expect run_command("--gaps 1 -", input: input) == CommandResult { stdout }
  })
}

test "a byte order mark, CRs, trailing spaces and extra blank lines are dropped" with scenarios {
  input = "\u{feff}[km 0] [start] Osh.  \r\n\r\n\r\n[km 7] Tea house,\r\nwith [water].\r\n"
    + "[km 10] [finish] Mady."
  stdout = """
    [km 0] [start] Mady.

    [km 3] Tea house,
    with [water].

    [km 10] [finish] Osh.

    %% Reversed route: 10 km, 1 water stop.
    %% Longest gaps without water:
    %%   7 km, from water at km 3 to the finish at km 10
    %%   3 km, from the start at km 0 to water at km 3

    """
  with_tool(() => {
    expect run_command("", input: input) == CommandResult { stdout }
  })
}

test "three gaps are listed, unless --gaps gives another number" with scenarios {
  input = "[km 0] [start]\n" + "[+1 km] [water]\n".repeat(5) + "[+1 km] [finish]"
  with_tool(() => {
    expect run_command("", input: input).stdout.count("1 km, from") == 3
    expect run_command("--gaps 5", input: input).stdout.count("1 km, from") == 5
    expect run_command("--gaps 0 in").exit_code == 2
    expect run_command("--help").stdout.contains("(at least 1)")
  })
}

test "--gaps 0 is a wrong option" with scenarios {
  with_tool(() => {
    result = run_command("--gaps 0", input: "[km 0] [start]\n[km 5] [finish]\n")
    expect result.exit_code == 2 and result.stdout == "" and result.stderr.contains("--gaps")
  })
}

test "--carry takes a distance as a mark gives it, and prints it as elsewhere" with scenarios {
  (given, printed, count) = each(
    ("0", "0", 1),
    ("4.999", "4.999", 1),
    ("05", "5", 0),
    ("70.50", "70.5", 0),
    ("9223372036854775.807", "9223372036854775.807", 0),
  )
  advice = "\n%% Start full: 5 km to the finish at km 5".repeat(count)
  stdout = back.replace("Mady", "Mady{advice}") + "%% Gaps longer than {printed} km: {count}\n"
  with_tool(() => {
    expect run_command("--carry {given} in") == CommandResult { stdout }
  })
}

test "anything else after --carry is a wrong option" with scenarios {
  given = each("", "60km", "-1", "-0", "+1", "1,200", "1.2345", ".5", "2e1", "9223372036854776")
  with_tool(() => {
    for command in ["in --carry {given}", "in --carry={given}"] {
      result = run_command(command)
      expect result.exit_code == 2 and result.stdout == "" and result.stderr.contains("--carry")
    }
  })
}

test "--width wraps the notes, along with the other options" with scenarios {
  input = "[km 0] [start]\n[km 2] [water]\n[km 5] [finish] by the old depot"
  stdout = """
    [km 0] [start] by
    the old depot
    %% Start full: 3 km to water at km 3

    [km 3] [water]

    [km 5] [finish]

    %% Reversed route: 5 km, 1 water stop.
    %% Longest gaps without water:
    %%   3 km, from the start at km 0 to water at km 3
    %% Gaps longer than 2 km: 1

    """
  with_tool(() => {
    expect run_command("--width 20 --gaps 1 --carry 2", input: input) == CommandResult { stdout }
    expect run_command("--width 9223372036854775807", input: input) == run_command("", input: input)
  })
}

test "anything but a whole number from 20 on after --width is a wrong option" with scenarios {
  given = each("", "19", "0", "-32", "32.5", "32.0", "2e1", "32cm", "wide")
  with_tool(() => {
    for command in ["in --width {given}", "in --width={given}"] {
      result = run_command(command)
      expect result.exit_code == 2 and result.stdout == "" and result.stderr.contains("--width")
    }
  })
}

test "a mistake is reported with its line, and no notes are printed" with scenarios {
  with_tool(() => {
    expect run_command("", input: there + "[km 4]")
      == CommandResult { exit_code: 1, stderr: "reverse-route: line 3: km 4 comes after km 5\n" }
  })
}

test "a mistake partway through the notes is reported at its own line" with scenarios {
  (input, message) = each(
    (
      "[km 0] [start]\n\n[km 5] A homestay [ask for Aziz].\n\n[km 9] [finish]\n",
      "line 3: [ask for Aziz] isn't a mark. For plain brackets, write [[ and ]]",
    ),
    (
      "[km 0] [start]\n[km 20] Shop.\n[km 19.5] Bridge.\n[km 30] [finish]\n",
      "line 3: km 19.5 comes after km 20",
    ),
    (
      "[km 0] [start]\n[km 5] The [gravel begins: ruts].\n[km 8] Hut.\n[km 30] [finish]\n",
      "line 2: the gravel never ends",
    ),
  )
  with_tool(() => {
    expect run_command("", input: input)
      == CommandResult { exit_code: 1, stderr: "reverse-route: {message}\n" }
  })
}

test "input that can't be read ends the tool with 2" with scenarios {
  name = each("x", "missing.txt")
  with_tool(() => {
    expect run_command(name) == CommandResult {
      exit_code: 2,
      stderr: "reverse-route: \"{name}\": no such file or folder\n",
    }

    write_file("latin", [0xe9])
    expect run_command("latin")
      == CommandResult { exit_code: 2, stderr: "reverse-route: the notes aren't UTF-8 text\n" }
  })
}

test "a reader that goes away ends the tool with 141" with scenarios {
  with_tool(() => {
    process = start_command("in")
    process.close_output()
    expect process.wait_for_exit(1m) == 141
  })
}
