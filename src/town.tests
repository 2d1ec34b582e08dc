import ./sketches { at, sketch }

test "a town holds its ways and bells" {
  town = sketch("""
    A-.sB
    m   |
    . .-Z
    """)
  expect town.entrance == at(0, 0) and town.exit == at(2, 1)
  expect town.way(at(0, 0), at(1, 0)) == :open
  expect town.way(at(2, 0), at(1, 0)) == :sun_gate
  expect town.way(at(0, 1), at(0, 0)) == :moon_gate
  expect town.way(at(1, 0), at(1, 1)) == :wall
  expect town.places().filter(place => town.has_bell(place)) == [at(2, 0)]
}

test "each border is listed once" {
  town = Town(2, at(0, 0), at(1, 1))
  expect town.borders()
    == [(at(0, 0), at(1, 0)), (at(0, 0), at(0, 1)), (at(1, 0), at(1, 1)), (at(0, 1), at(1, 1))]
}
