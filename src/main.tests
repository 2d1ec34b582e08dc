// These tests run the real main on a simulated machine.
import server/scenarios { CommandResult, read_file, run_command }

fn with_tool(scene: fn()) {
  scenarios.run(main, autostart: false, files: [("old.svg", "an earlier picture")], scene)
}

test "the puzzle is printed, or saved in place of an earlier file" with scenarios {
  set_time_limit(120s)
  picture = puzzle_sheet(design(7, :small), 7)
  with_tool(() => {
    expect run_command("7 --size small") == CommandResult { stdout: picture }
    expect run_command("7 -s small -o old.svg") == CommandResult {}
    expect read_file("old.svg") == picture
  })
}

test "only the key shows the walk" with scenarios {
  set_time_limit(120s)
  with_tool(() => {
    expect run_command("7 -s small --key").stdout.contains("class=\"night\"")
    expect not run_command("7 -s small").stdout.contains("class=\"night\"")
  })
}

test "a wrong command line draws nothing" with scenarios {
  with_tool(() => {
    for arguments in ["", "dusk", "1 2", "1 --size huge", "9223372036854775808"] {
      result = run_command(arguments)
      expect result.exit_code == 2 and result.stdout == "" and result.stderr != ""
    }
  })
}

test "a picture that can't be saved is reported" with scenarios {
  set_time_limit(120s)
  with_tool(() => {
    expect run_command("7 -s small -o missing/town.svg") == CommandResult {
      exit_code: 3,
      stderr: "alleys: \"missing/town.svg\": no such file or folder\n",
    }
  })
}
