// The rules of walking. The spec functions give them in the words that are printed under the
// puzzle, and the solver is proved against those.
import ./town { Place, Town, Way, place_at }

pub type Hour = day | night

// Where the walker stands, and the hour once any bell there has rung.
pub data Stop { place: Place, hour: Hour }

// A sun gate opens by day and a moon gate by night. Stepping onto a bell tower changes the hour.
pub spec fn is_step(town: Town, from: Stop, to: Stop) -> Bool {
  way = town.way(from.place, to.place)
  way != :wall
    and (way != :sun_gate or from.hour == :day)
    and (way != :moon_gate or from.hour == :night)
    and (to.hour != from.hour) == town.has_bell(to.place)
}

pub spec fn is_walk_from(town: Town, start: Stop, stops: [Stop]) -> Bool {
  stops.size >= 1
    and stops[0] == start
    and every i in 1..stops.size { is_step(town, stops[i - 1], stops[i]) }
}

// A walk starts at the entrance by day.
pub spec fn is_walk(town: Town, stops: [Stop]) -> Bool {
  is_walk_from(town, Stop { place: town.entrance, hour: :day }, stops)
}

// A crossing is a walk that ends at the exit, at either hour.
pub spec fn is_crossing(town: Town, stops: [Stop]) -> Bool {
  is_walk(town, stops) and stops[stops.size - 1].place == town.exit
}

// Several crossings may tie for the shortest.
pub spec fn is_shortest_crossing(town: Town, walk: [Stop]) -> Bool {
  is_crossing(town, walk) and every other: [Stop] {
    if is_crossing(town, other) { other.size >= walk.size }
  }
}

// A finish leads from any stop to the exit, at either hour.
pub spec fn is_finish(town: Town, start: Stop, stops: [Stop]) -> Bool {
  is_walk_from(town, start, stops) and stops[stops.size - 1].place == town.exit
}

pub spec fn rings_a_bell(town: Town, stops: [Stop]) -> Bool {
  any i in 1..stops.size { town.has_bell(stops[i].place) }
}

pub fn Hour.other(self) -> Hour {
  if self == :day { :night } else { :day }
}

table lets_through(way: Way, hour: Hour) -> Bool {
  :open      | _      => true
  :sun_gate  | :day   => true
  :moon_gate | :night => true
  _          | _      => false
}

pub fn first_stop(town: Town) -> Stop { Stop { place: town.entrance, hour: :day } }

pub fn at_either_hour(place: Place) -> List<Stop> {
  claim every stop: Stop { result.has(stop) == (stop.place == place) }

  [Stop { place, hour: :day }, Stop { place, hour: :night }]
}

pub fn every_stop(town: Town) -> List<Stop> {
  claim every stop: Stop {
    if stop.place.is_within(town.side) { result.has(stop) }
  }

  town.places().flat_map(place => at_either_hour(place))
}

// Returns the stops that one step leads to, going north, east, south and west.
pub fn next_stops(town: Town, from: Stop) -> [Stop?; 4] {
  claim every to: Stop { result.has(some(to)) == is_step(town, from, to) }

  Place { column, row } = from.place
  [
    step(town, from, column, row - 1),
    step(town, from, column + 1, row),
    step(town, from, column, row + 1),
    step(town, from, column - 1, row),
  ]
}

// Returns none if the way is shut, or there's no such square beside `from`.
pub fn step(town: Town, from: Stop, column: Int, row: Int) -> Stop? {
  place = try place_at(column, row)
  if not lets_through(town.way(from.place, place), from.hour) { return none }
  Stop { place, hour: if town.has_bell(place) { from.hour.other() } else { from.hour } }
}
