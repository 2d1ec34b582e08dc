import random
import ./layout { clear_of_towers, lay_out }
import ./reader { fewest_returns, perfect_answers, returns_after_bells }
import ./sketches { sketch }
import ./town { Way }

test "a walk that doubles back just often enough isn't easy" {
  town = sketch("ZmA-.-.-B")
  expect find_easy_crossing(town, 7, 1) is none
  expect find_easy_crossing(town, 7, 2)?.size == 8
}

test "a loop is an easy way back from a bell" {
  town = sketch("""
    ZmA-.-.
      |   |
    . .-.-B
    """)
  expect perfect_answers(town).map(walk => returns_after_bells(town, walk)).sorted() == [0, 0, 1, 1]
  expect find_easy_crossing(town, 7, 1) is some(walk) and returns_after_bells(town, walk) == 0
}

test "an easy walk is found whichever hour it ends at" {
  // A walk to the far bell and back ends by night. It ties with the loop, which may have a bell.
  (corner, hour) = each((".", walking.Hour.day), ("B", walking.Hour.night))
  town = sketch("""
    ZmA-.-.-B
    | |
    . .
    | |
    . .
    | |
    .-{corner}
    """)
  expect perfect_answers(town).map(walk => returns_after_bells(town, walk)).has(1)
  expect find_easy_crossing(town, 7, 1)?.last()?.hour == hour
}

test "matches a slow model, in towns with scattered gates" (seed: Int) {
  var rng = random.new(seed), town = lay_out(:small, edit rng)
  sites = clear_of_towers(town, :open)
  for _ in 0..30 {
    for (from, to) in sites {
      town.set_way(from, to, [Way.open, :open, :open, :sun_gate, :moon_gate][rng.below(5)])
    }

    fewest = fewest_returns(town) else continue
    answers = perfect_answers(town)
    steps = answers[0].size - 1
    expect find_easy_crossing(town, steps, fewest) is none
    expect find_easy_crossing(town, steps, fewest + 1) is some(walk)
      and answers.has(walk)
      and returns_after_bells(town, walk) == fewest
  }
}
