import random
import ./layout { clear_of_towers, lay_out }
import ./reader { count_double_backs, fewest_double_backs, perfect_answers, repeats_an_alley }
import ./sketches { sketch }
import ./town { Way }

test "a walk that doubles back just often enough isn't easy" {
  town = sketch("ZmA-.-.-B")
  expect find_crossing(town, 7, :easy(1)) is none
  expect find_crossing(town, 7, :easy(2))?.size == 8
}

test "a loop is an easy way back from a bell" {
  town = sketch("""
    ZmA-.-.
      |   |
    . .-.-B
    """)
  expect perfect_answers(town).map(walk => count_double_backs(town, walk)).sorted() == [0, 0, 1, 1]
  expect find_crossing(town, 7, :easy(1)) is some(walk) and count_double_backs(town, walk) == 0
}

test "an easy walk is found whichever hour it ends at" {
  // A walk to the far bell and back ends by night. It ties with the loop, which may have a bell.
  (corner, hour) = each((".", walking.Hour.day), ("B", walking.Hour.night))
  town = sketch("""
    ZmA-.-.-B
    | |
    . .
    | |
    . .
    | |
    .-{corner}
    """)
  expect perfect_answers(town).map(walk => count_double_backs(town, walk)).has(1)
  expect find_crossing(town, 7, :easy(1))?.last()?.hour == hour
}

test "a walk that steps off a tower and straight back is no key" {
  town = sketch("""
    A-B-.sZ
      |
    . . . .
    """)
  expect perfect_answers(town).map(walk => walk.size - 1) == [5, 5, 5]
  expect find_crossing(town, 5, :key(0)) is none
}

test "matches a slow model, in towns with scattered gates" (seed: Int) {
  var rng = random.new(seed), town = lay_out(:small, edit rng)
  sites = clear_of_towers(town, :open)
  for _ in 0..30 {
    for (from, to) in sites {
      town.set_way(from, to, [Way.open, :open, :open, :sun_gate, :moon_gate][rng.below(5)])
    }

    fewest = fewest_double_backs(town) else continue
    answers = perfect_answers(town)
    steps = answers[0].size - 1
    expect find_crossing(town, steps, :easy(fewest)) is none
    expect find_crossing(town, steps, :easy(fewest + 1)) is some(walk)
      and answers.has(walk)
      and count_double_backs(town, walk) == fewest

    drawable = answers.filter(answer => not repeats_an_alley(answer))
    for enough in fewest..=fewest + 1 {
      keys = drawable.filter(answer => count_double_backs(town, answer) >= enough)
      found = find_crossing(town, steps, :key(enough))
      expect if found is some(key) { keys.has(key) } else { keys.is_empty() }
    }
  }
}
