// The key in words, with a line for each stretch that its picture numbers.
import ./distances { Distances }
import ./moves { Heading, Move, gather_moves, write_moves }
import ./puzzle { Puzzle }
import ./route { Route, Stretch }
import ./sheet { label }

pub fn key_in_words(puzzle: Puzzle, seed: Int) -> Text {
  var words = "{label(puzzle.town, seed)}: {puzzle.step_count()} steps\n"
  for i, stretch in Route.of(puzzle.key).stretches {
    words.add("{i + 1}. By {stretch.hour}: {write_moves(moves_of(stretch))}\n")
  }

  words + "Perfect walks: {Distances.of(puzzle.town).count_perfect_walks()}\n"
}

fn moves_of(stretch: Stretch) -> List<Move> {
  gather_moves(stretch.steps.map(step => Heading.between(step.from, step.to)))
}
