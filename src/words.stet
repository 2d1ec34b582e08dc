// The key in words, with a line for each stretch that its picture numbers.
import ./distances { Distances }
import ./marking { is_all_of, mark, perfect_means_shortest }
import ./moves { Move, gather_moves, spelled_out, write_moves }
import ./puzzle { Puzzle }
import ./route { Route, Step, joined }
import ./town { Heading }

pub fn key_in_words(puzzle: Puzzle) -> Text {
  route = Route.of(puzzle.key)
  var words = puzzle.title_line()
  for i, moves in moves_by_stretch(route) {
    words.add("{i + 1}. By {route.stretches[i].hour}: {write_moves(moves)}\n")
  }

  words + "Perfect walks: {Distances.of(puzzle.town).count_perfect_walks()}\n"
}

fn moves_by_stretch(route: Route) -> List<List<Move>> {
  claim result.size == route.stretches.size
  claim describes(spelled_out(in_one_line(result)), joined(route.stretches))

  var lines = List<List<Move>>()
  for at, stretch in route.stretches {
    invariant describes(spelled_out(in_one_line(lines)), joined(route.stretches[..at]))

    lines.push(gather_moves(stretch.steps.map(step => Heading.between(step.from, step.to))))
  }

  lines
}

spec fn in_one_line(lines: [List<Move>]) -> [Move] { lines.flat_map(moves => moves) }

spec fn describes(headings: [Heading], steps: [Step]) -> Bool {
  headings.size == steps.size and every i, step in steps { headings[i].leads(step.from, step.to) }
}

// The moves in the words are the key's own steps, and as an entry they're marked perfect.
pub proof fn key_is_marked_perfect(puzzle: Puzzle, distances: Distances, entry: [Move]) {
  require distances.town == puzzle.town
  require entry == in_one_line(moves_by_stretch(Route.of(puzzle.key)))
  claim is_all_of(puzzle.town, spelled_out(entry), puzzle.key)
  claim if mark(distances, entry) returns verdict { verdict is :perfect(_) }

  perfect_means_shortest(distances, entry)
}
