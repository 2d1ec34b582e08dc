// A slow model of a reader who finds every perfect answer, and counts its double backs by hand.
import ./town { Town }
import ./walking { Stop, first_stop, next_stops }

// Takes every walk a step further until some are at the exit. A walk is dropped if it comes to a
// stop that a shorter one has reached, since it can't then be among the shortest.
pub fn perfect_answers(town: Town) -> List<List<Stop>> {
  var walks: List<List<Stop>> = [[first_stop(town)]], reached = Set<Stop>()
  while not walks.is_empty() {
    answers = walks.filter(walk => walk[walk.size - 1].place == town.exit)
    if not answers.is_empty() { return answers }
    reached.extend(walks.map(walk => walk[walk.size - 1]))
    walks = walks.flat_map(walk => {
      neighbors(town, walk[walk.size - 1]).filter(to => not reached.has(to)).map(to => walk + [to])
    })
  }

  []
}

// Spreads out from a stop until the exit is reached, or there's nowhere new to go.
pub fn steps_to_finish(town: Town, from: Stop) -> Int? {
  var reached = Set.of([from]), steps = 0
  while not reached.any(stop => stop.place == town.exit) {
    onward = reached.keys().flat_map(stop => neighbors(town, stop))
    if onward.all(stop => reached.has(stop)) { return none }
    reached.extend(onward)
    steps += 1
  }

  steps
}

pub fn neighbors(town: Town, stop: Stop) -> List<Stop> {
  next_stops(town, stop).filter_map(next => next)
}

// Counts, straight from the stops, the rings after which the walk takes three alleys or more that
// it has taken before.
pub fn count_double_backs(town: Town, stops: [Stop]) -> Int {
  places = stops.map(stop => stop.place)
  var double_backs = 0, old_alleys = 0
  for i in 1..places.size {
    ends = [places[i - 1], places[i]]
    if any j in 1..i { ends.has(places[j - 1]) and ends.has(places[j]) } {
      old_alleys += 1
      if old_alleys == 3 { double_backs += 1 }
    }

    if town.has_bell(places[i]) { old_alleys = 0 }
  }

  double_backs
}

// Whether the walk takes some alley twice at the same hour, in either direction.
pub fn repeats_an_alley(stops: [Stop]) -> Bool {
  any i in 1..stops.size, j in 1..i {
    ends = [stops[i - 1].place, stops[i].place]
    stops[j - 1].hour == stops[i - 1].hour
      and ends.has(stops[j - 1].place)
      and ends.has(stops[j].place)
  }
}

// Returns none if the town can't be crossed.
pub fn fewest_double_backs(town: Town) -> Int? {
  perfect_answers(town).map(walk => count_double_backs(town, walk)).min()
}
