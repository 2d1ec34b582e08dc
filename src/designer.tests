import graph
import ./reader { count_double_backs, fewest_double_backs, neighbors }
import ./sketches { sketch }
import ./town { Way }
import ./walking { first_stop }

fn check_design(seed: Int, size: TownSize) {
  puzzle = design(seed, size)
  town = puzzle.town
  expect count_double_backs(town, puzzle.key) >= max(3, size.double_backs)
  expect fewest_double_backs(town) is some(fewest) and fewest >= 3
  expect puzzle.step_count() > town.places().size
  for gate in [Way.sun_gate, Way.moon_gate] {
    expect town.borders().count(((from, to)) => town.way(from, to) == gate) == size.gate_pairs
    expect clear_of_towers(town, gate).size == size.gate_pairs
  }

  // However the walker wanders, there's a way back to the start, and so on to the exit.
  onward = graph.reachable([first_stop(town)], stop => neighbors(town, stop))
  for stop in onward {
    expect graph.reachable([stop], next => neighbors(town, next)).has(first_stop(town))
  }
}

test "a small town is long to cross, doubles back, and strands nobody" {
  set_time_limit(120s)
  check_design(each(0, 1, 2, -1, Int.max_value(), Int.min_value()), :small)
}

test "so are the larger towns" {
  set_time_limit(120s)
  check_design(1, each(TownSize.medium, TownSize.large))
}

test "so are the towns whose first good key ties with an easier walk" {
  set_time_limit(120s)
  (seed, size) = each((85, TownSize.small), (140, TownSize.medium))
  check_design(seed, size)
}

test "a town is kept if its easiest perfect answer still doubles back three times" {
  set_time_limit(120s)
  (seed, size, steps, fewest) =
    each((14, TownSize.small, 59, 3), (1, TownSize.medium, 108, 3), (4, TownSize.large, 163, 4))
  puzzle = design(seed, size)
  expect puzzle.step_count() == steps and fewest_double_backs(puzzle.town) == fewest
  expect count_double_backs(puzzle.town, puzzle.key) > fewest
}

test "a seed always gives the same town, and the next seed another" {
  set_time_limit(120s)
  town = design(5, :small).town
  expect design(5, :small).town == town
  expect design(6, :small).town != town
}

const small_town: Str = embed "../test/towns/small-1.txt"
const medium_town: Str = embed "../test/towns/medium-1.txt"
const large_town: Str = embed "../test/towns/large-1.txt"

// If this fails, a puzzle that's already in print has lost its key. Mend the code, not the sketch.
test "a seed gives the town that it always has, in every size" {
  set_time_limit(120s)
  size = each(TownSize.all)
  expect design(1, size).town == sketch(match size {
    :small => small_town
    :medium => medium_town
    :large => large_town
  })
}
