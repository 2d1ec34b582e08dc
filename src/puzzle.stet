// A town that's fit to print, with its key and its name. Only a Puzzle can be drawn.
import ./gates { Gate }
import ./solver { shortest_crossing }
import ./town { Town }
import ./walking { Stop, is_crossing, is_shortest_crossing, is_walk, rings_a_bell }

pub type Puzzle {
  pub readonly town: Town,
  pub readonly key: List<Stop>,
  pub readonly seed: Int,         // It numbers the puzzle, and picks its bends and roofs.
  pub readonly taken_out: Gate?,  // The seed's town had this gate.
}
  // The key follows the rules from the entrance to the exit, and no shorter walk does.
  claim is_shortest_crossing(@town, @key)

  // Nobody gets across without ringing a bell.
  claim every other: [Stop] {
    if is_crossing(@town, other) { rings_a_bell(@town, other) }
  }

pub type Rejection = cannot_be_crossed | needs_no_bell

pub fn Puzzle.of(town: Town, seed: Int, taken_out: Gate? = none) -> Puzzle {
  // A town is rejected only for a reason that's true of it.
  claim if fails Rejection.cannot_be_crossed {
    every walk: [Stop] { not is_crossing(town, walk) }
  }

  claim if fails Rejection.needs_no_bell {
    any walk: [Stop] { is_crossing(town, walk) and not rings_a_bell(town, walk) }
  }

  claim if succeeds {
    result.town == town and result.seed == seed and result.taken_out == taken_out
  }

  key = shortest_crossing(town, :allowed) else fail Rejection.cannot_be_crossed
  if shortest_crossing(town, :avoided) is not none { fail Rejection.needs_no_bell }
  Puzzle { town, key, seed, taken_out }
}

// Swaps the key for a walk that ties with it.
pub fn Puzzle.with_key(self, take key: List<Stop>) -> Puzzle {
  proved require is_shortest_crossing(@town, key)

  Puzzle { ..self, key }
}

pub fn Puzzle.step_count(self) -> Int {
  // The count can be reached, and can't be beaten. A walk has one more stop than it has steps.
  claim is_shortest_crossing(@town, @key[..result + 1])

  @key.size - 1
}

// Such as "No. 85 (7 × 7, open 6,3,S)". This is all that it takes to make the same town again.
pub fn Puzzle.name(self) -> Text {
  opening = if @taken_out is some(gate) { ", open {gate.name()}" } else { "" }
  "No. {@seed} ({@town.side} × {@town.side}{opening})"
}

// The first line of the key in words, and of the marks.
pub fn Puzzle.title_line(self) -> Text { "{@name()}: {@step_count()} steps\n" }

// A reader who ignores the hours that the key gives, and counts the bells instead, never finds it
// at a gate that's shut.
pub proof fn no_gate_is_shut(puzzle: Puzzle, i: Int) {
  require 0 <= i < puzzle.key.size - 1

  spec way = puzzle.town.way(puzzle.key[i].place, puzzle.key[i + 1].place)
  spec rings = bells_rung(puzzle.town, puzzle.key, i)
  claim way != :wall
  claim if way == :sun_gate { rings % 2 == 0 }
  claim if way == :moon_gate { rings % 2 == 1 }

  bells_tell_the_hour(puzzle.town, puzzle.key, i)
}

spec fn bells_rung(town: Town, stops: [Stop], steps: Int) -> Int {
  stops[1..steps + 1].count(stop => town.has_bell(stop.place))
}

proof fn bells_tell_the_hour(town: Town, stops: [Stop], steps: Int) {
  require is_walk(town, stops), 0 <= steps < stops.size
  claim (stops[steps].hour == :day) == (bells_rung(town, stops, steps) % 2 == 0)

  if steps > 0 { bells_tell_the_hour(town, stops, steps - 1) }
}
