// These tests run the real main on a simulated machine.
import server/scenarios { CommandResult, main_host, read_file, run_command, write_file }
import ./keys { changed, key_1, key_85, letter_by_letter, words_1, words_85 }

fn with_tool(scene: fn()) {
  scenarios.run(main, autostart: false, files: [("old.svg", "an earlier picture")], scene)
}

// Checks that the command is refused, with nothing printed or saved, and returns its message.
fn refusal(arguments: Str, exit_code: Int) -> Text {
  files_before = all_files()
  result = run_command(arguments)
  expect result.exit_code == exit_code and result.stdout == ""
  expect all_files() == files_before
  result.stderr
}

fn all_files() -> Map<Text, List<u8>> { main_host().edit_disk(disk => disk.files) }

// This week's walk is the key to No. 85 with the gate at 6,3,S out.
fn two_weeks() -> Text {
  "This week: {changed(key_85, [("3W 2S 5E", "W 2S 3E")])}\nLast week: {key_85}\n"
}

// --- The command line ---

test "a wrong command line draws nothing" with scenarios {
  with_tool(() => {
    for arguments in ["", "dusk", "1 2", "1 --size huge", "9223372036854775808"] {
      expect refusal(arguments, 2) != ""
    }
  })
}

test "only one thing can be asked for at a time" with scenarios {
  choices = ["--key", "--contest", "--words", "--mark old.svg"]
  with_tool(() => {
    for i, first in choices {
      for second in choices[..i] {
        expect refusal("85 -s small {first} {second}", 2).contains("only one")
      }
    }
  })
}

test "an option that's given twice is named, and nothing is saved" with scenarios {
  set_time_limit(120s)
  (option, arguments) = each(
    ("--mark", "-s small --mark old.svg --mark tue.txt -o old.svg"),
    ("--mark", "--mark tue.txt --mark=tue.txt"),
    ("--open", "-s small --open 6,3,S --words --open 6,1,E"),
    ("--open", "-s small --open=6,3,S --open 6,3,S"),
    ("--size", "-s small --size large -o old.svg"),
    ("--size", "-s medium -smedium"),
    ("--size", "-s small --size small"),
    ("--out", "--out old.svg -o new.svg"),
    ("--out", "-o old.svg -ko old.svg"),
  )
  with_tool(() => {
    write_file("tue.txt", "Card 2: W\n")
    expect refusal("85 {arguments}", 2).contains("{option} was given twice")
  })
}

// --- Saving, and keeping the entries ---

test "the puzzle is printed, or saved in place of an earlier file" with scenarios {
  set_time_limit(120s)
  picture = puzzle_sheet(design(7, :small))
  with_tool(() => {
    expect run_command("7 --size small") == CommandResult { stdout: picture }
    expect run_command("7 -s small -o old.svg") == CommandResult {}
    expect read_file("old.svg") == picture
  })
}

test "a picture that can't be saved is reported" with scenarios {
  set_time_limit(120s)
  with_tool(() => {
    expect refusal("7 -s small -o missing/town.svg", 3)
      == "alleys: \"missing/town.svg\": no such file or folder\n"
  })
}

test "marks are saved only if the entries can be read" with scenarios {
  set_time_limit(120s)
  with_tool(() => {
    expect refusal("7 -s small --mark lost.txt -o old.svg", 3)
      == "alleys: \"lost.txt\": no such file or folder\n"

    write_file("empty.txt", "")
    expect run_command("7 -s small --mark empty.txt -o marks.txt") == CommandResult {}
    expect read_file("marks.txt") == "No. 7 (7 × 7): 65 steps\nPerfect: 0 of 0\n"
  })
}

test "marks can't be saved under the entries' own name" with scenarios {
  options = each(
    "--mark post.txt -o post.txt",
    "--out=post.txt --mark=post.txt",
    "--mark lost.txt -o lost.txt",
    "--mark post.txt -o ./post.txt",
  )
  with_tool(() => {
    write_file("post.txt", "Card 1: S\n")
    expect refusal("85 -s small {options}", 2).contains("same file")
  })
}

test "marks can be saved over a copy of the entries" with scenarios {
  set_time_limit(120s)
  with_tool(() => {
    for path in ["post.txt", "copy/post.txt"] { write_file(path, "Card 1: S\n") }
    expect run_command("85 -s small --mark post.txt -o copy/post.txt") == CommandResult {}
    expect read_file("post.txt") == "Card 1: S\n"
    expect read_file("copy/post.txt")
      == "No. 85 (7 × 7): 52 steps\nCard 1: ends 51 steps from OUT\nPerfect: 0 of 1\n"
  })
}

// --- Pictures and words ---

test "only the key shows the walk" with scenarios {
  set_time_limit(120s)
  with_tool(() => {
    expect run_command("7 -s small --key").stdout.contains("class=\"night\"")
    expect not run_command("7 -s small").stdout.contains("class=\"night\"")
  })
}

test "a contest's sheet is saved, with a compass and no walk" with scenarios {
  set_time_limit(120s)
  with_tool(() => {
    expect run_command("85 -s small --contest -o contest.svg") == CommandResult {}
    expect read_file("contest.svg") is some(sheet)
      and sheet.contains("class=\"compass\"")
      and not sheet.contains("class=\"night\"")
  })
}

test "the key is given in words" with scenarios {
  set_time_limit(120s)
  with_tool(() => {
    expect run_command("85 -s small --words") == CommandResult { stdout: words_85 }
    expect run_command("1 --words -o words.txt") == CommandResult {}
    expect read_file("words.txt") == words_1
  })
}

test "the key is given in words for a negative seed, and if that's asked for twice" with scenarios {
  set_time_limit(120s)
  negative = """
    No. -3 (7 × 7): 55 steps
    1. By day: 3E 2S 2W S
    2. By night: N 2E 2N 3W S W S W 2S E N E S
    3. By day: 3N W S W S W S 2E S W
    4. By night: E S 4E N W
    5. By day: E S 6W
    Perfect walks: 8

    """
  large = """
    No. 4 (12 × 12): 163 steps
    1. By day: 4E S 2W S
    2. By night: N E 2S W S W S W N
    3. By day: S E N E 3S W S W N W N
    4. By night: S E S 2E 3S 3E N 2W 2N
    5. By day: S 2W 2S 4E N W 2N 3E N
    6. By night: S 3W N W N E 2N 2E S W 2S E N E 3N 3W N E N E N W
    7. By day: E 2S E S 7W N W S W S W 2N E N E N 2W S W N
    8. By night: S E N 2E S 2E S W S W N W 2S E S 2W N W N
    9. By day: 4S E 2S W S 3E S E
    10. By night: 2W
    Perfect walks: 80

    """
  (arguments, words) =
    each(("-3 -s small --words", negative), ("4 --size large --words --words", large))
  with_tool(() => {
    expect run_command(arguments) == CommandResult { stdout: words }
  })
}

// --- Marks ---

test "each entry is marked, and then they're tallied" with scenarios {
  set_time_limit(120s)
  entries = """
    Card 1: {key_85}
    Card 2: S N {key_85}
    Card 3: S E 2S W N W E S E 2N N
    Card 4: W
    Card 5: E
    Card 6: S E 2S W N W
    Card 7: {changed(key_85, [("5E", "4E")])}
    Card 8: S E two S

    """
  marks = """
    No. 85 (7 × 7): 52 steps
    Card 1: perfect, 52 steps
    Card 2: 54 steps, 2 too many, astray at step 2
    Card 3: blocked at step 13 by a sun gate
    Card 4: blocked at step 1 by a moon gate
    Card 5: blocked at step 1 by a wall
    Card 6: ends 45 steps from OUT
    Card 7: ends 1 step from OUT
    Line 8: can't be read
    Perfect: 1 of 8

    """
  with_tool(() => {
    write_file("post.txt", entries)
    expect run_command("85 -s small --mark post.txt") == CommandResult { stdout: marks }
  })
}

test "ties are perfect, however they're written" with scenarios {
  set_time_limit(120s)
  one_tie = changed(key_1, [("2S 2W S 2W", "2S 3W S W")])
  another_tie = changed(key_1, [
    ("S W S 2W S 2W", "S W S 3W S W"),
    ("3E S E S 2E", "2E S E S 3E"),
    ("2S 2W S 2W", "S 2W S W S W"),
  ])
  third_tie = changed(key_1, [("3E S E S", "2E S 2E S")])
  entries = """
    The key: {key_1}

      A tie : {letter_by_letter(one_tie).lower_ascii()}
    A tie: {another_tie.replace(" ", ", ")}
    Through the gap:\t{changed(third_tie, [("3E W S", "3E W 2S")]).replace(" ", "")}
    From outside: {changed(key_1, [("S W S 2W S", "2S W S 2W S")])}
    """
  marks = """
    No. 1 (9 × 9): 108 steps
    The key: perfect, 108 steps
    A tie: perfect, 108 steps
    A tie: perfect, 108 steps
    Through the gap: perfect, 108 steps
    From outside: blocked at step 2 by a wall
    Perfect: 4 of 5

    """
  with_tool(() => {
    write_file("post.txt", entries.replace("\n", "\r\n"))
    expect run_command("1 --mark post.txt") == CommandResult { stdout: marks }
  })
}

test "near misses and garbled lines get their own marks" with scenarios {
  set_time_limit(120s)
  entries = """
    Back again: {key_85} E W
    Past it: {key_85} E
    Too far: {key_85} 2S
    Late slip: {changed(key_85, [("5E", "3E N E S E S")])}
    Second ring: S E 2S W N W E W E S E 2N W N W
    Home: N
    Nothing:
    By day: S
    By night: S E 2S W N W E S E 2N W

    Long way: 99S
    Bad count: N 100S
    Zero: 0S
    Count last: S E S2
    Count apart: S E 2 S
    : S
    S E 2S

    """
  marks = """
    No. 85 (7 × 7): 52 steps
    Back again: 54 steps, 2 too many, astray at step 53
    Past it: ends 1 step from OUT
    Too far: blocked at step 53 by a wall
    Late slip: 54 steps, 2 too many, astray at step 51
    Second ring: blocked at step 17 by a moon gate
    Home: blocked at step 1 by a wall
    Nothing: ends 52 steps from OUT
    By day: ends 51 steps from OUT
    By night: ends 39 steps from OUT
    Long way: blocked at step 2 by a wall
    Line 12: can't be read
    Line 13: can't be read
    Line 14: can't be read
    Line 15: can't be read
    Line 16: can't be read
    Line 17: can't be read
    Perfect: 0 of 16

    """
  with_tool(() => {
    write_file("edges.txt", entries)
    expect run_command("85 -s small --mark edges.txt") == CommandResult { stdout: marks }
  })
}

test "full stops and no-break spaces cost a right answer nothing" with scenarios {
  set_time_limit(120s)
  entries = concat([
    "Stop: {key_85}.\r",
    "Stops: {key_85.replace(" ", ". ")}.\r",
    "\u{a0}\r\n",
    " Mrs Voilà : {key_85} \n".replace(" ", "\u{a0}"),
    "\r",
    "Count apart: S E 2.S\r",
    "Count apart: S E 2\u{a0}S\r\n",
    "\u{a0}: {key_85}\r",
    "No. 9: .\r",
    "Mon 10:30 Ann: {key_85}\r",
  ])
  marks = """
    No. 85 (7 × 7): 52 steps
    Stop: perfect, 52 steps
    Stops: perfect, 52 steps
    Mrs\u{a0}Voilà: perfect, 52 steps
    Line 6: can't be read
    Line 7: can't be read
    Line 8: can't be read
    No. 9: ends 52 steps from OUT
    Line 10: can't be read
    Perfect: 3 of 8

    """
  with_tool(() => {
    write_file("mixed.txt", entries)
    expect run_command("85 -s small --mark mixed.txt") == CommandResult { stdout: marks }
  })
}

test "odd counts, odd labels and a long walk get their own marks" with scenarios {
  set_time_limit(120s)
  entries = """
    \u{feff}Zeros: {changed(key_85, [("3W 2S 5E", "03W 2S 005E")])}
    Nought: 00S
    \u{1b}[AAl: {key_85} S
    \u{feff}Bo: S
    Mon 10:30 Ann: {key_85}
    From: Wes
    Pacing: {"SN".repeat(600)} {key_85}

    """
  marks = """
    No. 85 (7 × 7): 52 steps
    Zeros: perfect, 52 steps
    Line 2: can't be read
    \u{fffd}[AAl: perfect, 52 steps
    \u{feff}Bo: ends 51 steps from OUT
    Line 5: can't be read
    From: blocked at step 1 by a moon gate
    Pacing: 1252 steps, 1200 too many, astray at step 2
    Perfect: 2 of 7

    """
  with_tool(() => {
    write_file("odd.txt", entries)
    expect run_command("85 -s small --mark odd.txt") == CommandResult { stdout: marks }
  })
}

// --- Taking out a gate ---

const warning = "alleys: No. 85 (7 × 7, open 1,7,S) is still 52 steps, so the old key is perfect\n"

test "with a gate out, the words are the new town's" with scenarios {
  set_time_limit(120s)
  (gate, title, short_cuts, stderr) = each<(Str, Str, List<(Str, Str)>, Str)>(
    ("6,3,S", "open 6,3,S): 48", [("3W 2S 5E", "W 2S 3E")], ""),
    ("6,2,w", "open 6,1,E): 50", [("2S 2E 2N E", "S 2E N E")], ""),
    ("2,7,N", "open 1,7,S): 52", [], warning),
  )
  words = changed(changed(words_85, short_cuts), [("7 × 7): 52", "7 × 7, {title}")])
  with_tool(() => {
    expect run_command("85 -s small --open {gate} --words")
      == CommandResult { stdout: words, stderr }
  })
}

test "with a gate out, the marks are the new town's" with scenarios {
  set_time_limit(120s)
  new_key = changed(key_1, [("S E S 2E 2S E 3N 2W", "S 2E")])
  tie = changed(new_key, [
    ("S W S 2W S 2W", "S W S 3W S W"),
    ("2N 3E S 2E", "2N 2E S 3E"),
    ("2S 2W S 2W", "S 2W S W S W"),
  ])
  entries = """
    New: {new_key}
    A tie: {tie}
    Last week: {key_1}
    Nothing:
    Other gate: S W S W N

    """
  marks = """
    No. 1 (9 × 9, open 6,6,E): 98 steps
    New: perfect, 98 steps
    A tie: perfect, 98 steps
    Last week: 108 steps, 10 too many, astray at step 63
    Nothing: ends 98 steps from OUT
    Other gate: blocked at step 5 by a moon gate
    Perfect: 2 of 5

    """
  with_tool(() => {
    write_file("post.txt", entries)
    expect run_command("1 --open 6,6,E --mark post.txt") == CommandResult { stdout: marks }
  })
}

test "I'm told if last week's key can win, and still get the marks" with scenarios {
  set_time_limit(120s)
  marks = """
    No. 85 (7 × 7, open 1,7,S): 52 steps
    This week: blocked at step 45 by a moon gate
    Last week: perfect, 52 steps
    Perfect: 1 of 2

    """
  with_tool(() => {
    write_file("post.txt", two_weeks())
    expect run_command("85 -s small --open 1,7,S --mark post.txt")
      == CommandResult { stdout: marks, stderr: warning }
  })
}

test "a gate's numbers may have zeros in front" with scenarios {
  set_time_limit(120s)
  words = """
    No. 5 (7 × 7, open 4,7,S): 40 steps
    1. By day: 2S E
    2. By night: 3W S E S
    3. By day: N W 2N E N W
    4. By night: E S E N E S E S 2E 2N 2W
    5. By day: 2E 6S 2W
    Perfect walks: 1

    """
  with_tool(() => {
    expect run_command("5 -s small --open 05,007,n --words") == CommandResult { stdout: words }
  })
}

test "a value that names no gate is quoted, and nothing is saved" with scenarios {
  set_time_limit(120s)
  (gate, reason) = each(
    ("1,6,E", "that side of the square has no gate"),
    ("8,3,N", "that square is outside the town"),
    ("63S", "expected ROW,COLUMN,SIDE"),
    ("-x,3,S", "expected ROW,COLUMN,SIDE"),
  )
  with_tool(() => {
    message = refusal("85 -s small --open {gate} -o old.svg", 2)
    expect message.contains("--open \"{gate}\": {reason}")
  })
}

test "a gate that would spoil the puzzle is refused, whatever is asked for" with scenarios {
  set_time_limit(120s)
  (town, gate, reason) = each(
    ("2 -s small", "6,4,E", "the town could be crossed without ringing a bell"),
    ("85 -s small --contest", "2,4,S", "a shortest walk would double back fewer than 3 times"),
    ("1 -s small --mark lost.txt", "4,6,S", "a shortest walk would double back fewer than 3 times"),
    ("1 --words", "6,7,E", "the key would double back fewer than 4 times"),
    ("97 -s small --key", "3,6,E", "the key would double back fewer than 3 times, or hide its own"),
  )
  with_tool(() => {
    message = refusal("{town} --open {gate} -o old.svg", 1)
    expect message.contains("--open \"{gate}\": {reason}")
  })
}

// --- The town's name ---

test "every output names its town and its target" with scenarios {
  set_time_limit(120s)
  (opening, name, target) = each(
    ("", "No. 85 (7 × 7)", "52 steps"),
    ("--open 6,2,w", "No. 85 (7 × 7, open 6,1,E)", "50 steps"),
  )
  choice = each("", "--key", "--contest", "--words", "--mark post.txt")
  with_tool(() => {
    write_file("post.txt", two_weeks())
    expect run_command("85 -s small {opening} {choice} -o saved") == CommandResult {}
    expect read_file("saved") is some(output)
      and output.lines().any(line => line.contains(name) and line.contains(target))
  })
}

test "each sheet names the gate that's out, and has the new target" with scenarios {
  set_time_limit(120s)
  (option, subtitle) = each(
    ("", ">No. 85 (7 × 7, open 6,3,S) · Can you cross the town in 48 steps?<"),
    ("--contest", ">No. 85 (7 × 7, open 6,3,S) · Can you cross the town in 48 steps?<"),
    ("--key", ">Key to No. 85 (7 × 7, open 6,3,S) · Shortest walk: 48 steps,"),
  )
  with_tool(() => {
    expect run_command("85 -s small --open 6,3,S {option} -o sheet.svg") == CommandResult {}
    expect read_file("sheet.svg") is some(sheet) and sheet.contains(subtitle)
  })
}

test "the marks say which town they're for, even if there are none" with scenarios {
  set_time_limit(120s)
  marks = """
    No. 85 (7 × 7): 52 steps
    This week: blocked at step 45 by a moon gate
    Last week: perfect, 52 steps
    Perfect: 1 of 2

    """
  with_tool(() => {
    write_file("post.txt", two_weeks())
    expect run_command("85 -s small --mark post.txt") == CommandResult { stdout: marks }

    write_file("empty.txt", "")
    expect run_command("85 -s small --open 7,3,n --mark empty.txt")
      == CommandResult { stdout: "No. 85 (7 × 7, open 6,3,S): 48 steps\nPerfect: 0 of 0\n" }
  })
}
