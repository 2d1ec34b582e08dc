// Finds the shortest way across a town. The search is breadth first, over both place and hour, so
// it can come to a square twice.
import ./town { Town, max_side }
import ./walking {
  Hour, Stop, first_stop, is_crossing, is_finish, is_step, is_walk_from, next_stops, rings_a_bell,
}

// Which walks a search may take.
pub type Bells = allowed | avoided

pub spec fn respects(town: Town, bells: Bells, stops: [Stop]) -> Bool {
  bells == :allowed or not rings_a_bell(town, stops)
}

// Returns the stops of a shortest crossing, from the entrance to the exit, or none if there's none.
pub fn shortest_crossing(town: Town, bells: Bells) -> List<Stop>? {
  claim if result is some(best) { is_crossing(town, best) and respects(town, bells, best) }
  claim every other: [Stop] {
    if is_crossing(town, other) and respects(town, bells, other) {
      result is some(best) and best.size <= other.size
    }
  }

  shortest_finish(town, bells, first_stop(town))
}

// The same, for a walker who is already at `start`.
pub fn shortest_finish(town: Town, bells: Bells, start: Stop) -> List<Stop>? {
  claim if result is some(best) { is_finish(town, start, best) and respects(town, bells, best) }
  claim every other: [Stop] {
    if is_finish(town, start, other) and respects(town, bells, other) {
      result is some(best) and best.size <= other.size
    }
  }

  survey = explore(town, bells, start)

  // No walk beats the survey, since none of its steps does.
  prove every other: [Stop] {
    if is_walk_from(town, start, other) and respects(town, bells, other) {
      survey.reaches(other[other.size - 1], other.size - 1)
    }
  }

  by_day = Stop { place: town.exit, hour: :day }
  by_night = Stop { place: town.exit, hour: :night }
  last = match (survey.visit(by_day), survey.visit(by_night)) {
    (none, none) => return none
    (some(_), none) => by_day
    (none, some(_)) => by_night
    (some(day), some(night)) => if day.steps <= night.steps { by_day } else { by_night }
  }

  trace_back(town, bells, survey, last)
}

// How the search first came to a stop.
data Visit { steps: Int, previous: Stop } where steps >= 0

type Survey { start: Stop, visits: [Visit?; 2 * max_side * max_side] }

fn slot(stop: Stop) -> Int {
  2 * (stop.place.row * max_side + stop.place.column) + Int(stop.hour)
}

fn Survey.visit(self, stop: Stop) -> Visit? { @visits[slot(stop)] }

fn Survey.record(edit self, stop: Stop, visit: Visit) {
  claim @start == old @start
  claim every other: Stop {
    @visit(other) == if other == stop { some(visit) } else { (old self).visit(other) }
  }

  @visits[slot(stop)] = visit
}

fn explore(town: Town, bells: Bells, start: Stop) -> Survey {
  claim result.start == start
  claim result.is_complete(town, bells) and result.leads_back(town, bells)

  var survey = Survey { start, visits: [none; 2 * max_side * max_side] }
  survey.record(start, Visit { steps: 0, previous: start })
  var frontier: List<Stop> = [start], steps = 0
  while not frontier.is_empty() {
    invariant steps >= 0 and survey.reaches(start, 0) and survey.leads_back(town, bells)

    // The frontier is just the stops that are this many steps from the start.
    invariant every stop: Stop { frontier.has(stop) == survey.is_at(stop, steps) }
    invariant every stop: Stop {
      if survey.visit(stop) is some(visit) { visit.steps <= steps }
    }

    // Every step from behind the frontier has been tried. Once it's empty, that's every step.
    invariant every from: Stop, to: Stop {
      if survey.visit(from) is some(visit)
          and visit.steps < steps
          and may_step(town, bells, from, to) {
        survey.reaches(to, visit.steps + 1)
      }
    }

    var next_frontier = List<Stop>()
    for at, from in frontier {
      invariant survey.reaches(start, 0) and survey.leads_back(town, bells)
      invariant every stop: Stop { frontier.has(stop) == survey.is_at(stop, steps) }

      invariant every a: Stop, b: Stop {
        if survey.visit(a) is some(visit)
            and (visit.steps < steps or frontier[..at].has(a))
            and may_step(town, bells, a, b) {
          survey.reaches(b, visit.steps + 1)
        }
      }

      spread(
        town,
        bells,
        Visit { steps: steps + 1, previous: from },
        edit survey,
        edit next_frontier,
      )
    }

    frontier = next_frontier
    steps += 1
  }

  survey
}

// Gives this visit to each new stop that's one step on from `visit.previous`, and lists them.
fn spread(town: Town, bells: Bells, visit: Visit, edit survey: Survey, edit found: List<Stop>) {
  claim every stop: Stop {
    if (old survey).visit(stop) is none and may_step(town, bells, visit.previous, stop) {
      survey.visit(stop) == some(visit) and found.has(stop)
    } else {
      survey.visit(stop) == (old survey).visit(stop) and found.has(stop) == (old found).has(stop)
    }
  }

  options = next_stops(town, visit.previous)
  for at, option in options {
    invariant every stop: Stop {
      if (old survey).visit(stop) is none
          and options[..at].has(some(stop))
          and may_step(town, bells, visit.previous, stop) {
        survey.visit(stop) == some(visit) and found.has(stop)
      } else {
        survey.visit(stop) == (old survey).visit(stop) and found.has(stop) == (old found).has(stop)
      }
    }

    to = option else continue
    if bells == :avoided and town.has_bell(to.place) { continue }
    if survey.visit(to) is none {
      survey.record(to, visit)
      found.push(to)
    }
  }
}

fn trace_back(town: Town, bells: Bells, survey: Survey, last: Stop) -> List<Stop> {
  proved require survey.leads_back(town, bells) and survey.visit(last) is not none
  claim is_walk_from(town, survey.start, result) and respects(town, bells, result)
  claim result[result.size - 1] == last and survey.is_at(last, result.size - 1)

  arrival = survey.visit(last) else panic("the last stop was visited")
  var stops = List.filled(arrival.steps + 1, last)
  for i in reverse 0..arrival.steps {
    invariant survey.is_at(stops[i], i)
    invariant every j in i + 1..stops.size { may_step(town, bells, stops[j - 1], stops[j]) }

    visit = survey.visit(stops[i + 1]) else panic("each stop on the way back was visited")
    stops[i] = visit.previous
  }

  stops
}

spec fn may_step(town: Town, bells: Bells, from: Stop, to: Stop) -> Bool {
  is_step(town, from, to) and (bells == :allowed or not town.has_bell(to.place))
}

spec fn Survey.is_at(self, stop: Stop, steps: Int) -> Bool {
  @visit(stop) is some(visit) and visit.steps == steps
}

spec fn Survey.reaches(self, stop: Stop, max_steps: Int) -> Bool {
  @visit(stop) is some(visit) and visit.steps <= max_steps
}

// No step leads anywhere sooner than the survey says.
spec fn Survey.is_complete(self, town: Town, bells: Bells) -> Bool {
  @reaches(@start, 0) and every from: Stop, to: Stop {
    if @visit(from) is some(visit) and may_step(town, bells, from, to) {
      @reaches(to, visit.steps + 1)
    }
  }
}

// Each visit but the first came by a legal step, from a stop that's one step nearer the start.
spec fn Survey.leads_back(self, town: Town, bells: Bells) -> Bool {
  every stop: Stop {
    if @visit(stop) is some(visit) {
      if visit.steps == 0 {
        stop == @start
      } else {
        may_step(town, bells, visit.previous, stop) and @is_at(visit.previous, visit.steps - 1)
      }
    }
  }
}
