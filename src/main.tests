// These tests run the real main on a simulated machine.
import server/scenarios { CommandResult, read_file, run_command }

fn with_tool(scene: fn()) {
  scenarios.run(main, autostart: false, files: [("old.svg", "an earlier picture")], scene)
}

test "the puzzle is printed, or saved in place of an earlier file" with scenarios {
  set_time_limit(120s)
  picture = puzzle_sheet(design(7, :small), 7)
  with_tool(() => {
    expect run_command("7 --size small") == CommandResult { stdout: picture }
    expect run_command("7 -s small -o old.svg") == CommandResult {}
    expect read_file("old.svg") == picture
  })
}

test "only the key shows the walk" with scenarios {
  set_time_limit(120s)
  with_tool(() => {
    expect run_command("7 -s small --key").stdout.contains("class=\"night\"")
    expect not run_command("7 -s small").stdout.contains("class=\"night\"")
  })
}

test "a wrong command line draws nothing" with scenarios {
  with_tool(() => {
    for arguments in ["", "dusk", "1 2", "1 --size huge", "9223372036854775808"] {
      result = run_command(arguments)
      expect result.exit_code == 2 and result.stdout == "" and result.stderr != ""
    }
  })
}

test "a picture that can't be saved is reported" with scenarios {
  set_time_limit(120s)
  with_tool(() => {
    expect run_command("7 -s small -o missing/town.svg") == CommandResult {
      exit_code: 3,
      stderr: "alleys: \"missing/town.svg\": no such file or folder\n",
    }
  })
}

test "the key is given in words" with scenarios {
  set_time_limit(120s)
  small = """
    No. 85 (7 × 7): 52 steps
    1. By day: S E 2S W N W
    2. By night: E S E 2N W N 4W S W N
    3. By day: S E N 2E 2S W S
    4. By night: N W 2S W 2S 2E 2N E
    5. By day: 3W 2S 5E
    Perfect walks: 1

    """
  medium = """
    No. 1 (9 × 9): 108 steps
    1. By day: S W S 2W S 2W N W N E N 3E S 2W
    2. By night: E N E 2S W S 2W N W N E N 2W S W N
    3. By day: 6S E 4N
    4. By night: S W 3S E 2N 3E S E S 2E 2S E 3N 2W N 2E 2N
    5. By day: 2S 2W S 2W N W S W S E S W S 2W N E
    6. By night: W S 2E N 3E
    7. By day: W S
    Perfect walks: 32

    """
  with_tool(() => {
    expect run_command("85 -s small --words") == CommandResult { stdout: small }
    expect run_command("1 --words -o words.txt") == CommandResult {}
    expect read_file("words.txt") == medium
  })
}

test "only one thing can be asked for at a time" with scenarios {
  choices = ["--key", "--words"]
  with_tool(() => {
    for i, first in choices {
      for second in choices[..i] {
        result = run_command("85 -s small {first} {second}")
        expect result.exit_code == 2 and result.stdout == "" and result.stderr.contains("only one")
      }
    }
  })
}
