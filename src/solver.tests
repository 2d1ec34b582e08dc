import random
import ./sketches { at, sketch }
import ./town { Place, Side, Way }

fn steps_across(drawing: Str, bells: Bells) -> Int? {
  shortest_crossing(sketch(drawing), bells).map(stops => stops.size - 1)
}

test "a moon gate sends the walker to the bell and back" {
  town = sketch("""
    A-.mZ
      |
    B-. .
    """)
  stops = shortest_crossing(town, :allowed) else []
  expect stops.map(stop => (stop.place.column, stop.place.row, stop.hour)) == [
    (0, 0, :day),
    (1, 0, :day),
    (1, 1, :day),
    (0, 1, :night),
    (1, 1, :night),
    (1, 0, :night),
    (2, 0, :night),
  ]
  expect shortest_crossing(town, :avoided) is none
}

test "a walker can step back onto a tower to ring it twice" {
  expect steps_across("A-B-.sZ", :allowed) == 5
}

test "the sooner of the two hours wins at the exit" {
  drawing = """
    A-B-Z
    |   |
    .-.-.
    """
  expect steps_across(drawing, :allowed) == 2
  expect steps_across(drawing, :avoided) == 4
}

test "a wall, or a moon gate with no bell, can't be passed" {
  expect steps_across(each("A-B Z", "A-.mZ"), :allowed) is none
}

// A slow model, from the spec's words: it lists everywhere that a walker could be after each number
// of steps.
fn fewest_steps(town: Town, may_ring: Bool) -> Int? {
  var walkers: List<(Place, Bool)> = [(town.entrance, true)]
  places = town.places()
  for steps in 0..2 * places.size {
    if walkers.any(((place, _)) => place == town.exit) { return steps }
    var moved = Set<(Place, Bool)>()
    for (from, is_day) in walkers {
      for to in places {
        if town.way(from, to) is :wall { continue }
        if town.way(from, to) == if is_day { :moon_gate } else { :sun_gate } { continue }
        if town.has_bell(to) and not may_ring { continue }
        _ = moved.add((to, is_day != town.has_bell(to)))
      }
    }

    walkers = moved.keys()
  }

  none
}

type SmallSide = Side where it <= 6

test "matches a slow model, with gates and bells anywhere" (side: SmallSide, seed: Int) {
  var rng = random.new(seed)
  var town = Town(side, at(rng.below(side), rng.below(side)), at(rng.below(side), rng.below(side)))
  for (from, to) in town.borders() { town.set_way(from, to, Way.all[rng.below(4)]) }
  for place in town.places() {
    if rng.chance(0.2) { town.add_bell(place) }
  }

  for bells in Bells.all {
    found = shortest_crossing(town, bells).map(stops => stops.size - 1)
    expect found == fewest_steps(town, bells == :allowed)
  }
}
