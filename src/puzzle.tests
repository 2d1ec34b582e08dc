import ./sketches { sketch }

test "a town that needs its bell is accepted" {
  puzzle = Puzzle.of(
    sketch("""
      A-.mZ
        |
      B-. .
      """),
    seed: 1,
  )
  expect puzzle.step_count() == 6
}

test "a town is rejected for a silent crossing, even if the shortest one rings a bell" {
  town = sketch("""
    A-B-Z
    |   |
    .s.-.
    """)
  expect Puzzle.of(town, seed: 1) fails :needs_no_bell
}

test "a town with no way across is rejected" {
  expect Puzzle.of(sketch("A-.mZ"), seed: 1) fails :cannot_be_crossed
}
