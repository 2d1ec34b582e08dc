// Marks a file of readers' entries. It's read as bytes, so that a line that isn't UTF-8 can't spoil
// the others.
import ./blanks { trim_blanks }
import ./distances { Distances }
import ./lines { each_line }
import ./marking { Mark, mark }
import ./moves { Move, read_moves }
import ./puzzle { Puzzle }
import ./town { Way }

data Entry { label: Text, moves: List<Move> }

// Returns a line that names the town, a line for each entry, and then the tally.
pub fn mark_entries(puzzle: Puzzle, file: [u8]) -> Text {
  distances = Distances.of(puzzle.town)
  var report = puzzle.title_line(), line_number = 0, entries = 0, perfect = 0
  each_line(file, line => {
    line_number += 1
    if trim_blanks(line).is_empty() { return }
    entries += 1
    if read_entry(line) is some(entry) {
      verdict = mark(distances, entry.moves)
      if verdict is :perfect(_) { perfect += 1 }
      report.add("{entry.label}: {describe(verdict)}\n")
    } else {
      report.add("Line {line_number}: can't be read\n")
    }
  })

  report + "Perfect: {perfect} of {entries}\n"
}

fn read_entry(line: [u8]) -> Entry? {
  (before, after) = line.cut(':')
  label = trim_blanks(before)
  if label.is_empty() { return none }
  moves = try read_moves(try after)
  Entry { label: printable(label), moves }
}

// A label mustn't be able to make a terminal redraw or garble the marks of other entries.
fn printable(label: [u8]) -> Text {
  var text = ""
  for char in label.utf8_lossy().chars {
    text.push_char(if char is '\u{e}' | '\u{1b}' | '\u{80}'..='\u{9f}' { '\u{fffd}' } else { char })
  }

  text
}

fn describe(verdict: Mark) -> Text {
  match verdict {
    :perfect(steps) => "perfect, {in_steps(steps)}"
    :too_long(steps, too_many, at) => "{in_steps(steps)}, {too_many} too many, astray at step {at}"
    :blocked(at, way) => "blocked at step {at} by {obstacle(way)}"
    :unfinished(steps_left) => "ends {in_steps(steps_left)} from OUT"
    :stranded => "ends with no way to OUT"
  }
}

// A mark's numbers have no commas, so this can't use `with_noun`, which writes "2,003 steps".
fn in_steps(count: Int) -> Text {
  if count == 1 { "1 step" } else { "{count} steps" }
}

fn obstacle(way: Way) -> Str {
  match way {
    :wall => "a wall"
    :sun_gate => "a sun gate"
    :moon_gate => "a moon gate"
    :open => panic("an open alley blocks nobody")
  }
}
