// alleys SEED [--size SIZE] [--open GATE] [--key | --contest | --words | --mark FILE] [-o FILE]
import cli
import io
import system { unquoted_line }
import ./designer { design }
import ./entries { mark_entries }
import ./gates { find_gate }
import ./layout { TownSize }
import ./opening { take_out }
import ./sheet { contest_sheet, key_sheet, puzzle_sheet }
import ./words { key_in_words }

// Draws a maze whose gates open by day or by night, as SVG.
data Options {
  seed: Int,                 // any whole number; the same seed and size give the same town
  size: TownSize = :medium,  // 7, 9 or 12 squares on a side
  open: cli.AnyText?,        // take out the gate at ROW,COLUMN,SIDE, such as 6,3,S
  key: Bool,                 // draw the key instead of the puzzle
  contest: Bool,             // draw the puzzle with a compass, and a note on how to write a walk
  words: Bool,               // print the key in words, and count the perfect walks
  mark: cli.File?,           // mark the entries in this file, each a line like `Ann: S E 2S W`
  out: cli.File?,            // save the result here instead of printing it
}
  where Int(key) + Int(contest) + Int(words) + Int(mark is not none) <= 1,
    "give only one of --key, --contest, --words and --mark"

Options is cli.Cli {
  seed as "SEED",
  size as "-s --size",
  open as "--open GATE",
  key as "-k --key",
  mark as "--mark FILE",
  out as "-o --out"
}

// A file that was read is never saved over, whatever it's called. Nothing else writes a file.
claim before io.save_or_print(out, _) {
  every io.read(entries, _) returned _ {
    if out is some(marks) { io.is_same_file(entries, marks) returned false }
  }
}

claim never uses files except [io.read, io.is_same_file, io.save_or_print]

fn main() -> u8 {
  options = cli.read<Options>("alleys", reject_repeats: true) catch e { return cli.report(e) }
  would_lose_entries = options.out_is_the_entries() catch e { return io.report(3, "alleys: {e}") }
  if would_lose_entries {
    reason: LogLine = "--mark and --out name the same file, so the marks would replace the entries"
    return cli.report(cli.invalid("alleys", reason))
  }

  var puzzle = design(options.seed, options.size) catch _ {
    return io.report(1, "alleys: no town from this seed made a good puzzle, so try another")
  }

  if options.open?.text() is some(name) {
    gate = find_gate(puzzle.town, name) catch e {
      return cli.report(cli.invalid("alleys", "--open {quoted_line(name)}: {e.message}"))
    }

    old_steps = puzzle.step_count()
    puzzle = take_out(puzzle, gate, options.size) catch e {
      return io.report(1, "alleys: --open {name}: {e.reason(options.size)}, so try another gate")
    }

    if puzzle.step_count() == old_steps {
      town = unquoted_line(puzzle.name())
      Log.line("alleys: {town} is still {old_steps} steps, so the old key is perfect")
    }
  }

  output = if options.key {
    key_sheet(puzzle)
  } else if options.contest {
    contest_sheet(puzzle)
  } else if options.words {
    key_in_words(puzzle)
  } else if options.mark is some(file) {
    entries = io.read(file.path()) catch e { return io.report(3, "alleys: {e}") }
    mark_entries(puzzle, entries)
  } else {
    puzzle_sheet(puzzle)
  }

  io.save_or_print(options.out?.path(), add => add(output)) catch e {
    return io.report(3, "alleys: {e}")
  }

  0
}

fn Options.out_is_the_entries(self) -> Bool {
  entries = @mark else return false
  out = @out else return false

  // One name that's given twice is wrong even if there's no such file.
  entries.text() == out.text() or io.is_same_file(entries.path(), out.path())
}
