import ./sketches { at, sketch }

const crossroads = """
  A . .
    s
  B-.m.
    |
  . . Z
  """

fn reachable(column: Int, row: Int, hour: Hour) -> List<(Int, Int, Hour)> {
  stops = next_stops(sketch(crossroads), Stop { place: at(column, row), hour })
  stops.filter_map(stop => stop).map(stop => (stop.place.column, stop.place.row, stop.hour))
}

test "by day the sun gate is open, and the bell brings night" {
  expect reachable(1, 1, :day) == [(1, 0, :day), (1, 2, :day), (0, 1, :night)]
}

test "by night the moon gate is open, and the bell brings day" {
  expect reachable(1, 1, :night) == [(2, 1, :night), (1, 2, :night), (0, 1, :day)]
}

test "a bell doesn't ring as the walker leaves it" {
  expect reachable(0, 1, :night) == [(1, 1, :night)]
}
