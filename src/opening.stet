// Makes a second puzzle from a town, by taking out one gate. Its walk may be short, but it's held
// to the designer's other rules, so a gate that would spoil the puzzle is refused.
import ./designer { min_double_backs }
import ./gates { Gate }
import ./layout { TownSize }
import ./puzzle { Puzzle }
import ./route { Route }
import ./ties { find_crossing }
import ./town { Town }

pub type Refusal = needs_no_bell | has_easy_answer | has_no_key

pub fn take_out(town: Town, gate: Gate, size: TownSize) -> Puzzle {
  puzzle = Puzzle.of(without(town, gate), gate) catch e {
    match e {
      :needs_no_bell => fail Refusal.needs_no_bell
      :cannot_be_crossed => panic("the first puzzle's key still crosses the town")
    }
  }

  if find_crossing(puzzle.town, puzzle.step_count(), :easy(min_double_backs)) is not none {
    fail Refusal.has_easy_answer
  }

  if Route.of(puzzle.key).will_do_as_key(size.double_backs) { return puzzle }

  // The solver's walk won't do, but one that ties with it may.
  tie = find_crossing(puzzle.town, puzzle.step_count(), :key(size.double_backs))
  puzzle.with_key(tie else fail Refusal.has_no_key)
}

fn without(take town: Town, gate: Gate) -> Town {
  town.set_way(gate.from, gate.to, :open)
  town
}

pub fn Refusal.reason(self, size: TownSize) -> LogLine {
  match self {
    :needs_no_bell => "the town could be crossed without ringing a bell"
    :has_easy_answer => "a shortest walk would double back fewer than {min_double_backs} times"
    :has_no_key =>
      "the key would double back fewer than {size.double_backs} times, or hide its own line"
  }
}
