// Makes a second puzzle from the first, by taking out one gate. Its walk may be short, but it's
// held to the rules in quality.stet, so a gate that would spoil the puzzle is refused.
import ./gates { Gate }
import ./layout { TownSize }
import ./puzzle { Puzzle }
import ./quality { find_easy_answer, has_easy_answer, is_good, tie_double_backs }
import ./route { Route, will_do_as_key }
import ./ties { find_crossing }
import ./town { Place, Town }
import ./walking { Stop, is_crossing, is_shortest_crossing, rings_a_bell }

pub type Refusal = needs_no_bell | has_easy_answer | has_no_key

pub fn take_out(first: Puzzle, gate: Gate, size: TownSize) -> Puzzle {
  spec opened = without(first.town, gate)
  claim if succeeds {
    result.town == opened and result.seed == first.seed and result.taken_out == gate
  }

  claim if succeeds { is_good(result, size) }

  // A gate is refused only for a reason that's true of the town without it.
  claim if fails Refusal.needs_no_bell {
    any walk: [Stop] { is_crossing(opened, walk) and not rings_a_bell(opened, walk) }
  }

  claim if fails Refusal.has_easy_answer { has_easy_answer(opened) }

  claim if fails Refusal.has_no_key {
    every walk: [Stop] {
      if is_shortest_crossing(opened, walk) { not will_do_as_key(walk, size.double_backs) }
    }
  }

  puzzle = Puzzle.of(without(first.town, gate), first.seed, gate) catch e {
    match e {
      :needs_no_bell => fail Refusal.needs_no_bell
      :cannot_be_crossed => panic("the first puzzle's key still crosses the town")
    }
  }

  if find_easy_answer(puzzle) is not none { fail Refusal.has_easy_answer }
  if Route.of(puzzle.key).will_do_as_key(size.double_backs) { return puzzle }

  // The solver's walk won't do, but one that ties with it may.
  tie = find_crossing(puzzle.town, puzzle.step_count(), :key(size.double_backs))
  puzzle.with_key(tie else fail Refusal.has_no_key)
}

// The old key is a perfect answer to the new puzzle exactly when the fewest steps stay the same.
pub proof fn same_target_means_old_key_wins(first: Puzzle, gate: Gate, size: TownSize) {
  claim if take_out(first, gate, size) returns second {
    is_shortest_crossing(second.town, first.key) == (second.step_count() == first.step_count())
  }
}

fn without(town: Town, gate: Gate) -> Town {
  // That alley is open from both ends, and nothing else changes.
  claim every a: Place, b: Place {
    is_the_gate = (a, b) == (gate.from, gate.to) or (a, b) == (gate.to, gate.from)
    result.way(a, b) == if is_the_gate { :open } else { town.way(a, b) }
  }

  claim every place: Place { result.has_bell(place) == town.has_bell(place) }
  claim (result.side, result.entrance, result.exit) == (town.side, town.entrance, town.exit)

  // A reader who sends in last week's walk still gets across, so the target can't rise.
  claim every walk: [Stop] {
    if is_crossing(town, walk) { is_crossing(result, walk) }
  }

  var opened = town
  opened.set_way(gate.from, gate.to, :open)
  opened
}

pub fn Refusal.reason(self, size: TownSize) -> LogLine {
  match self {
    :needs_no_bell => "the town could be crossed without ringing a bell"
    :has_easy_answer => "a shortest walk would double back fewer than {tie_double_backs} times"
    :has_no_key =>
      "the key would double back fewer than {size.double_backs} times, or hide its own line"
  }
}
