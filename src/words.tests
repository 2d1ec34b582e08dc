import ./sketches { sketch }

test "a count doesn't run on from one stretch into the next" {
  expect key_in_words(Puzzle.of(sketch("A-.-B-.mZ"), seed: -3)) == """
    No. -3 (5 × 5): 4 steps
    1. By day: 2E
    2. By night: 2E
    Perfect walks: 1

    """
}
