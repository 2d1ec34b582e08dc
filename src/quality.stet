// What makes a puzzle good, beyond what every Puzzle promises. `design` and `take_out` both claim
// that theirs `is_good`.
import ./layout { TownSize }
import ./puzzle { Puzzle }
import ./route { times_doubled_back, will_do_as_key }
import ./ties { find_crossing }
import ./town { Town }
import ./walking { Stop, is_shortest_crossing }

// Every walk that ties with the key has to double back this often, whatever the town's size. The
// key's own number is `TownSize.double_backs`.
pub const tie_double_backs = 3

pub spec fn is_good(puzzle: Puzzle, size: TownSize) -> Bool {
  will_do_as_key(puzzle.key, size.double_backs) and not has_easy_answer(puzzle.town)
}

// A reader can cross the town in the fewest steps, and double back fewer than three times. The 3 is
// written out, so that a slip in `tie_double_backs` fails the proofs.
pub spec fn has_easy_answer(town: Town) -> Bool {
  any walk: [Stop] {
    is_shortest_crossing(town, walk) and times_doubled_back(walk, walk.size - 1) < 3
  }
}

pub fn find_easy_answer(puzzle: Puzzle) -> List<Stop>? {
  claim (result is not none) == has_easy_answer(puzzle.town)

  find_crossing(puzzle.town, puzzle.step_count(), :easy(tie_double_backs))
}
