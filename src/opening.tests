import ./designer { design }
import ./gates { find_gate }
import ./reader { count_double_backs, perfect_answers, repeats_an_alley }
import ./solver { shortest_crossing }

test "each gate of a town is taken out, unless a slow model finds that it spoils the puzzle" {
  set_time_limit(120s)
  (seed, size) = each((2, TownSize.small), (97, TownSize.small), (2, TownSize.medium))
  first = design(seed, size)
  for (from, to) in first.town.borders() {
    if first.town.way(from, to) is :wall | :open { continue }
    gate = Gate { from, to }
    var town = copy first.town
    town.set_way(from, to, :open)
    answers = perfect_answers(town)
    keys = answers.filter(walk => {
      count_double_backs(town, walk) >= size.double_backs and not repeats_an_alley(walk)
    })

    if shortest_crossing(town, :avoided) is not none {
      expect take_out(first, gate, size) fails :needs_no_bell
    } else if answers.any(walk => count_double_backs(town, walk) < 3) {
      expect take_out(first, gate, size) fails :has_easy_answer
    } else if keys.is_empty() {
      expect take_out(first, gate, size) fails :has_no_key
    } else {
      puzzle = take_out(first, gate, size)
      expect puzzle.town == town and keys.has(puzzle.key)
    }
  }
}

fn opened(seed: Int, size: TownSize, name: Str) -> Puzzle {
  first = design(seed, size)
  take_out(first, find_gate(first.town, name), size)
}

test "the walk may have fewer steps than the town has squares" {
  set_time_limit(120s)
  expect opened(4, :small, "1,3,S").step_count() == 46
}

test "a tie is the key if the solver's walk doubles back too seldom" {
  set_time_limit(120s)
  puzzle = opened(2, :medium, "1,3,S")
  expect count_double_backs(puzzle.town, Puzzle.of(puzzle.town, puzzle.seed).key) == 3
  expect count_double_backs(puzzle.town, puzzle.key) == 4
}

test "a tie is the key if the solver's walk would hide its own line" {
  set_time_limit(120s)
  puzzle = opened(289, :small, "2,1,S")
  expect repeats_an_alley(Puzzle.of(puzzle.town, puzzle.seed).key)
    and not repeats_an_alley(puzzle.key)
}
