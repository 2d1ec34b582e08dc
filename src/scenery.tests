import ./layout { TownSize, lay_out }
import ./sketches { sketch }

test "each wall is under one house, and no alley is under any" (size: TownSize, seed: Int) {
  var rng = random.new(seed)
  town = lay_out(size, edit rng)
  built = houses(town, edit rng).filter(house => not house.is_tree)
  for (from, to) in town.borders() {
    covers = built.count(house => {
      house.first.x <= from.column + to.column <= house.last.x
        and house.first.y <= from.row + to.row <= house.last.y
    })

    expect covers == if town.way(from, to) == :wall { 1 } else { 0 }
  }
}

test "a corner with alleys all around it has a tree" {
  town = sketch("""
    A-.
    | |
    .-Z
    """)
  var rng = random.new(0)
  expect houses(town, edit rng).map(house => (house.first.x, house.first.y, house.is_tree))
    == [(1, 1, true)]
}

test "the bends never move two neighboring squares much nearer or further" (seed: Int, at: Place) {
  var rng = random.new(seed)
  plan = Plan(edit rng)
  here = Point { x: F64(at.column), y: F64(at.row) }.scale(pitch)
  for step in [Point { x: pitch, y: 0.0 }, Point { x: 0.0, y: pitch }] {
    expect 0.9 * pitch < (plan.bend(here + step) - plan.bend(here)).length() < 1.1 * pitch
  }
}
