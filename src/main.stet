// alleys SEED [--size SIZE] [--open GATE] [--key | --contest | --words | --mark FILE] [-o FILE]
import cli
import io
import system { unquoted_line }
import ./designer { design }
import ./entries { mark_entries }
import ./gates { find_gate }
import ./layout { TownSize }
import ./opening { take_out }
import ./puzzle { Puzzle }
import ./sheet { contest_sheet, key_sheet, puzzle_sheet }
import ./words { key_in_words }

// Draws a maze whose gates open by day or by night, as SVG.
data Options {
  seed: Int,                 // any whole number; the same seed and size give the same town
  size: TownSize = :medium,  // 7, 9 or 12 squares on a side
  open: cli.AnyText?,        // take out the gate at ROW,COLUMN,SIDE, such as 6,3,S
  key: Bool,                 // draw the key instead of the puzzle
  contest: Bool,             // draw the puzzle with a compass, and a note on how to write a walk
  words: Bool,               // print the key in words, and count the perfect walks
  mark: cli.File?,           // mark the entries in this file, each a line like `Ann: S E 2S W`
  out: cli.File?,            // save the result here instead of printing it
}
  where Int(key) + Int(contest) + Int(words) + Int(mark is not none) <= 1,
    "give only one of --key, --contest, --words and --mark"

Options is cli.Cli {
  seed as "SEED",
  size as "-s --size",
  open as "--open GATE",
  key as "-k --key",
  mark as "--mark FILE",
  out as "-o --out"
}

// A file that was read is never saved over, whatever it's called. Nothing else writes a file.
claim before io.save_or_print(out, _) {
  every io.read(entries, _) returned _ {
    if out is some(marks) { io.is_same_file(entries, marks) returned false }
  }
}

claim never uses files except [io.read, io.is_same_file, io.save_or_print]

// The command line was right, but it leads to nothing that's fit to print.
type NoGoodPuzzle { reason: LogLine }

fn main() -> u8 {
  run() catch e {
    return match e {
      cli.Error(error) => cli.report(error)
      NoGoodPuzzle(failure) => io.report(1, "alleys: {failure.reason}")
      io.Error(error) => io.report(3, "alleys: {error}")
    }
  }

  0
}

fn run() {
  options = cli.read<Options>("alleys", reject_repeats: true)
  if options.out_is_the_entries() {
    reason: LogLine = "--mark and --out name the same file, so the marks would replace the entries"
    fail cli.invalid("alleys", reason)
  }

  output = options.output_for(options.make_puzzle())
  io.save_or_print(options.out?.path(), add => add(output))
}

fn Options.out_is_the_entries(self) -> Bool {
  entries = @mark else return false
  out = @out else return false

  // One name that's given twice is wrong even if there's no such file.
  entries.text() == out.text() or io.is_same_file(entries.path(), out.path())
}

fn Options.make_puzzle(self) -> Puzzle {
  first = design(@seed, @size) catch _ {
    fail NoGoodPuzzle { reason: "no town from this seed made a good puzzle, so try another" }
  }

  gate_name = @open?.text() else return first
  second = open_gate(first, gate_name, @size)
  warn_if_old_key_wins(first, second)
  second
}

fn open_gate(first: Puzzle, gate_name: Str, size: TownSize) -> Puzzle {
  // Both refusals quote the value. Left to itself, a LogLine wouldn't quote a plain word, like 63S.
  option: LogLine = "--open {quoted_line(gate_name)}"
  gate = find_gate(first.town, gate_name) catch e {
    fail cli.invalid("alleys", "{option}: {e.message}")
  }

  take_out(first, gate, size) catch e {
    fail NoGoodPuzzle { reason: "{option}: {e.reason(size)}, so try another gate" }
  }
}

// `opening.same_target_means_old_key_wins` proves that it's enough to compare the steps.
fn warn_if_old_key_wins(first: Puzzle, second: Puzzle) {
  if second.step_count() != first.step_count() { return }

  // The name is safe without quotes. It's written from numbers and a compass letter, and has none
  // of the text that was typed.
  name = unquoted_line(second.name())
  Log.line("alleys: {name} is still {second.step_count()} steps, so the old key is perfect")
}

fn Options.output_for(self, puzzle: Puzzle) -> Text {
  if @key { return key_sheet(puzzle) }
  if @contest { return contest_sheet(puzzle) }
  if @words { return key_in_words(puzzle) }
  if @mark is some(file) { return mark_entries(puzzle, io.read(file.path())) }
  puzzle_sheet(puzzle)
}
