// Lays out a town's alleys and bell towers at random. Its gates come later.
import random { Rng }
import ./town { Place, Side, Town, Way }

// `loops` is the number of alleys beyond those that it takes to join up the squares. `gate_pairs`
// is the number of sun gates, and also of moon gates. `double_backs` is the fewest for a key.
pub table TownSize | side: Side | loops: Int | bells: Int | gate_pairs: Int | double_backs: Int {
  small            | 7          | 10         | 5          | 10              | 3
  medium           | 9          | 17         | 7          | 17              | 4
  large            | 12         | 30         | 10         | 30              | 6
}

// Towers stand this many steps from each other, and from the entrance and the exit.
const tower_spacing = 2

// Returns a town that's entered from the north and left to the south, with every square joined up.
pub fn lay_out(size: TownSize, edit rng: Rng) -> Town {
  entrance = Place { column: rng.below(size.side), row: 0 }
  exit = Place { column: rng.below(size.side), row: size.side - 1 }
  var town = Town(size.side, entrance, exit)
  join_squares(edit town, edit rng)
  raise_towers(edit town, size.bells, edit rng)
  for (from, to) in rng.sample(clear_of_towers(town, :wall), size.loops) {
    town.set_way(from, to, :open)
  }

  town
}

// Lists the borders that have this way, and no tower on either side.
pub fn clear_of_towers(town: Town, way: Way) -> List<(Place, Place)> {
  town.borders().filter(((from, to)) => {
    town.way(from, to) == way and not town.has_bell(from) and not town.has_bell(to)
  })
}

// Wanders into new squares, and backs up at each dead end, which makes long and winding alleys.
fn join_squares(edit town: Town, edit rng: Rng) {
  places = town.places()
  var trail: List<Place> = [town.entrance], joined = Set.of([town.entrance])
  while trail.last() is some(here) {
    options = places.filter(place => place.distance_to(here) == 1 and not joined.has(place))
    if rng.choice(options) is some(next) {
      town.set_way(here, next, :open)
      _ = joined.add(next)
      trail.push(next)
    } else {
      _ = trail.pop()
    }
  }
}

// Towers go in dead ends while there are any, since the walker has to come back from those.
fn raise_towers(edit town: Town, count: Int, edit rng: Rng) {
  var sites = town.places(), landmarks: List<Place> = [town.entrance, town.exit]
  for _ in 0..count {
    sites.retain(site => landmarks.all(landmark => landmark.distance_to(site) >= tower_spacing))

    dead_ends = sites.filter(site => is_dead_end(town, site))

    // Each landmark rules out at most five squares, so every size has room to spare.
    site = rng.choice(dead_ends) else rng.choice(sites) else panic("there's room for every tower")
    town.add_bell(site)
    landmarks.push(site)
  }
}

fn is_dead_end(town: Town, place: Place) -> Bool {
  town.places().count(other => town.way(place, other) != :wall) == 1
}
