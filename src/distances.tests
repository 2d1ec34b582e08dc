import ./reader { perfect_answers, steps_to_finish }
import ./sketches { at, scattered, sketch }

test "the distance to the exit depends on the hour" {
  distances = Distances.of(sketch("B-A-.mZ"))
  expect distances.to_exit(Stop { place: at(2, 0), hour: :night }) == 1
  expect distances.to_exit(Stop { place: at(2, 0), hour: :day }) == 5
  expect distances.to_exit(Stop { place: at(3, 0), hour: :day }) == 0
  expect distances.to_exit(Stop { place: at(0, 1), hour: :day }) is none
}

test "perfect walks are counted whichever hour they end at" {
  town = sketch("""
    A-.-B
    |   |
    .-.-Z
    """)
  expect Distances.of(town).count_perfect_walks() == 2
}

test "matches a slow model, with gates and bells anywhere" (seed: Int) {
  town = scattered(seed)
  distances = Distances.of(town)
  expect distances.count_perfect_walks() == perfect_answers(town).size
  for stop in every_stop(town) {
    expect distances.to_exit(stop) == steps_to_finish(town, stop)
  }
}
