import graph
import ./reader { fewest_returns, neighbors, returns_after_bells }
import ./sketches { sketch }
import ./town { Way }
import ./walking { Stop, first_stop, next_stops }

fn check_design(seed: Int, size: TownSize) {
  puzzle = design(seed, size)
  town = puzzle.town
  expect returns_after_bells(town, puzzle.key) >= max(3, size.key_double_backs)
  expect fewest_returns(town) is some(returns) and returns >= 3
  expect puzzle.step_count() > town.places().size
  for gate in [Way.sun_gate, Way.moon_gate] {
    expect town.borders().count(((from, to)) => town.way(from, to) == gate) == size.gate_pairs
    expect clear_of_towers(town, gate).size == size.gate_pairs
  }

  // However the walker wanders, there's a way back to the start, and so on to the exit.
  onward = graph.reachable([first_stop(town)], stop => neighbors(town, stop))
  for stop in onward {
    expect graph.reachable([stop], next => neighbors(town, next)).has(first_stop(town))
  }
}

test "a small town is long to cross, doubles back, and strands nobody" {
  set_time_limit(120s)
  check_design(each(0, 1, 2, -1, Int.max_value(), Int.min_value()), :small)
}

test "so are the larger towns" {
  set_time_limit(120s)
  check_design(1, each(TownSize.medium, TownSize.large))
}

test "so are the towns whose first good key ties with an easier walk" {
  set_time_limit(120s)
  (seed, size) = each((85, TownSize.small), (140, TownSize.medium))
  check_design(seed, size)
}

test "a town is kept if its easiest perfect answer still doubles back three times" {
  set_time_limit(120s)
  (seed, size, steps, fewest) =
    each((14, TownSize.small, 59, 3), (1, TownSize.medium, 108, 3), (4, TownSize.large, 163, 4))
  puzzle = design(seed, size)
  expect puzzle.step_count() == steps and fewest_returns(puzzle.town) == fewest
  expect returns_after_bells(puzzle.town, puzzle.key) > fewest
}

// Follows compass letters from the entrance. Returns none if a wall or a gate is in the way.
fn walked(town: Town, headings: Str) -> List<Stop>? {
  var stops: List<Stop> = [first_stop(town)]
  for letter in headings.replace(" ", "").bytes {
    heading = "NESW".find(letter) else panic("a heading is a compass letter")
    stops.push(try next_stops(town, stops[stops.size - 1])[heading])
  }

  stops
}

test "a walk that doubles back only once is no perfect answer to small No. 85" {
  set_time_limit(120s)
  puzzle = design(85, :small)
  walk = walked(puzzle.town, "ESWWSWWNWS NNEEESSENEESWSWWWSWWSSEEENN SEEENNWWSE WSSEE")
  expect not (walk is some(stops)
    and stops.size == puzzle.key.size
    and stops[stops.size - 1].place == puzzle.town.exit
    and returns_after_bells(puzzle.town, stops) == 1)
}

test "a seed always gives the same town, and the next seed another" {
  set_time_limit(120s)
  town = design(5, :small).town
  expect design(5, :small).town == town
  expect design(6, :small).town != town
}

const small_town: Str = embed "../test/towns/small-1.txt"
const medium_town: Str = embed "../test/towns/medium-1.txt"
const large_town: Str = embed "../test/towns/large-1.txt"

// If this fails, a puzzle that's already in print has lost its key. Mend the code, not the sketch.
test "a seed gives the town that it always has, in every size" {
  set_time_limit(120s)
  size = each(TownSize.all)
  expect design(1, size).town == sketch(match size {
    :small => small_town
    :medium => medium_town
    :large => large_town
  })
}
