// Searches all the crossings of one length, such as those that tie with a key, for one that doubles
// back too seldom, or for one that would do as the key.
import ./route { Route, begins_with, double_backs_stay_counted, times_doubled_back, will_do_as_key }
import ./town { Town }
import ./walking {
  Stop, at_either_hour, every_stop, first_stop, is_crossing, is_step, is_walk, next_stops,
}

pub type Wanted =
  | easy(enough: Int)  // It doubles back fewer than this many times.
  | key(enough: Int)   // It doubles back at least this often, and can be drawn.

// A crossing with just this many steps, of the kind that's wanted.
pub spec fn is_wanted_crossing(town: Town, steps: Int, wanted: Wanted, walk: [Stop]) -> Bool {
  is_crossing(town, walk) and walk.size == steps + 1 and match wanted {
    :easy(enough) => times_doubled_back(walk, steps) < enough
    :key(enough) => will_do_as_key(walk, enough)
  }
}

pub fn find_crossing(town: Town, steps: Int, wanted: Wanted) -> List<Stop>? {
  require steps >= 0
  claim if result is some(walk) { is_wanted_crossing(town, steps, wanted, walk) }
  claim every walk: [Stop] {
    if is_wanted_crossing(town, steps, wanted, walk) { result is not none }
  }

  find_finish(town, stops_by_steps_left(town, steps), wanted, [first_stop(town)])
}

// Item n has the stops from which a walker can be at the exit after just n more steps.
fn stops_by_steps_left(town: Town, steps: Int) -> List<Set<Stop>> {
  proved require steps >= 0
  claim result.size == steps + 1 and counts_down(town, result)

  var rings: List<Set<Stop>> = [Set.of(at_either_hour(town.exit))]
  stops = every_stop(town)
  for n in 0..steps {
    invariant rings.size == n + 1 and counts_down(town, rings)

    rings.push(one_step_before(town, stops, rings[n]))
  }

  rings
}

fn one_step_before(town: Town, stops: [Stop], ring: Set<Stop>) -> Set<Stop> {
  claim every from: Stop, to: Stop {
    if stops.has(from) and is_step(town, from, to) and ring.has(to) { result.has(from) }
  }

  Set.of(
    stops.filter(from => next_stops(town, from).any(next => next is some(to) and ring.has(to)))
  )
}

// The first ring is the exit, and each other has every stop that's a step before the one inside it.
spec fn counts_down(town: Town, rings: [Set<Stop>]) -> Bool {
  rings.size > 0
    and (every stop: Stop { rings[0].has(stop) == (stop.place == town.exit) })
    and every n in 1..rings.size, from: Stop, to: Stop {
      if is_step(town, from, to) and rings[n - 1].has(to) { rings[n].has(from) }
    }
}

// Tries each way of going on from `start`. It gives one up as soon as that can't reach the exit in
// time, or has doubled back too often to be easy.
fn find_finish(town: Town, rings: [Set<Stop>], wanted: Wanted, start: [Stop]) -> List<Stop>? {
  proved require counts_down(town, rings) and is_walk(town, start) and start.size <= rings.size
  claim if result is some(walk) { is_wanted_crossing(town, rings.size - 1, wanted, walk) }
  claim every walk: [Stop] {
    if is_wanted_crossing(town, rings.size - 1, wanted, walk) and begins_with(walk, start) {
      result is not none
    }
  }

  here = start[start.size - 1]
  steps_left = rings.size - start.size
  prove every walk: [Stop] {
    if is_wanted_crossing(town, rings.size - 1, wanted, walk) and begins_with(walk, start) {
      rings[steps_left].has(here)
        and not (wanted is :easy(enough) and times_doubled_back(start, start.size - 1) >= enough)
    }
  } by {
    keeps_to_the_rings(town, rings, walk, steps_left)
    double_backs_stay_counted(start, walk, start.size - 1, rings.size - 1)
  }

  if not rings[steps_left].has(here) { return none }
  if wanted is :easy(enough) and Route.of(start).double_backs() >= enough { return none }
  if steps_left == 0 {
    if wanted is :key(enough) and not Route.of(start).will_do_as_key(enough) { return none }
    return copy start
  }

  options = next_stops(town, here)
  for at, option in options {
    invariant every walk: [Stop] {
      if is_wanted_crossing(town, rings.size - 1, wanted, walk) and begins_with(walk, start) {
        not options[..at].has(some(walk[start.size]))
      }
    }

    to = option else continue
    if find_finish(town, rings, wanted, start + [to]) is some(walk) { return walk }
  }

  none
}

proof fn keeps_to_the_rings(town: Town, rings: [Set<Stop>], walk: [Stop], steps_left: Int) {
  require counts_down(town, rings) and is_crossing(town, walk)
  require 0 <= steps_left < rings.size and steps_left < walk.size
  claim rings[steps_left].has(walk[walk.size - 1 - steps_left])

  if steps_left > 0 { keeps_to_the_rings(town, rings, walk, steps_left - 1) }
}
