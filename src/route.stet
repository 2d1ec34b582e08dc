// Describes a walk: where the hour changes, and where it goes back over its own tracks.
import ./town { Place }
import ./walking { Hour, Stop }

// Stepping onto a tower and straight off it is too little to count as doubling back.
const min_retraced_steps = 3

// How a step meets the earlier ones that took its alley, in either direction.
pub type Tracks = fresh | from_other_hour | from_same_hour

// The hour is the one that the step sets out in, before any bell at its end.
pub data Step { from: Place, to: Place, hour: Hour, tracks: Tracks }

// The steps from one bell to the next, or from the entrance, or to the exit.
pub data Stretch { hour: Hour, steps: List<Step> }

pub data Route { stretches: List<Stretch> }

pub fn Route.of(stops: [Stop]) -> Route {
  // The route has the walk's own steps, in order, each in a stretch of its own hour.
  claim follows(joined(result.stretches), stops, max(stops.size - 1, 0))
  claim is_split_by_hour(result.stretches)

  claim if is_unbroken(stops) {
    every i, step in joined(result.stretches) { step.tracks == tracks_at(stops, i) }
  }

  claim if is_unbroken(stops) {
    result.double_backs() == times_doubled_back(stops, stops.size - 1)
  }

  var stretches = List<Stretch>(), walked = Set<(Alley, Hour)>()
  for i in 1..stops.size {
    invariant follows(joined(stretches), stops, i - 1)
    invariant is_split_by_hour(stretches)
    invariant every name: Alley, hour: Hour {
      walked.has((name, hour)) == any j in 0..i - 1 {
        alley(stops[j].place, stops[j + 1].place) == name and stops[j].hour == hour
      }
    }

    invariant if is_unbroken(stops) {
      every j, step in joined(stretches) { step.tracks == tracks_at(stops, j) }
    }

    invariant if is_unbroken(stops) and stretches.last() is some(last) {
      last.hour == stops[i - 2].hour and last.retraced_steps() == retraced_in_stretch(stops, i - 1)
    }

    invariant if is_unbroken(stops) {
      stretches.count(stretch => stretch.doubles_back()) == times_doubled_back(stops, i - 1)
    }

    Stop { place: from, hour } = stops[i - 1]
    to = stops[i].place
    tracks: Tracks = if not walked.add((alley(from, to), hour)) {
      :from_same_hour
    } else if walked.has((alley(from, to), hour.other())) {
      :from_other_hour
    } else {
      :fresh
    }

    prove if is_unbroken(stops) { tracks == tracks_at(stops, i - 1) }

    if stretches.last()?.hour != some(hour) { stretches.push(Stretch { hour, steps: [] }) }
    stretches[stretches.size - 1].steps.push(Step { from, to, hour, tracks })
  }

  Route { stretches }
}

pub fn Route.steps(self) -> List<Step> {
  claim result == joined(@stretches)

  @stretches.flat_map(stretch => stretch.steps)
}

pub fn Route.double_backs(self) -> Int { @stretches.count(stretch => stretch.doubles_back()) }

// Counts the steps that repeat an alley at the same hour. A key has no lane to draw those in.
pub fn Route.overlaps(self) -> Int {
  claim (result == 0) == every step in joined(@stretches) { step.tracks != :from_same_hour }

  @stretches.sum(stretch => stretch.steps.count(step => step.tracks == :from_same_hour))
}

pub fn Route.will_do_as_key(self, key_double_backs: Int) -> Bool {
  @double_backs() >= key_double_backs and @overlaps() == 0
}

pub fn Stretch.retraced_steps(self) -> Int { @steps.count(step => step.tracks != :fresh) }

fn Stretch.doubles_back(self) -> Bool { @retraced_steps() >= min_retraced_steps }

// An alley is named by the sums of its ends' columns and rows, which don't depend on the direction.
type Alley = (Int, Int)

fn alley(from: Place, to: Place) -> Alley { (from.column + to.column, from.row + to.row) }

pub spec fn joined(stretches: [Stretch]) -> [Step] { stretches.flat_map(stretch => stretch.steps) }

// Whether these are the first `count` steps of the walk.
spec fn follows(steps: [Step], stops: [Stop], count: Int) -> Bool {
  steps.size == count and (count == 0 or count < stops.size) and every i, step in steps {
    step.from == stops[i].place and step.to == stops[i + 1].place and step.hour == stops[i].hour
  }
}

spec fn is_split_by_hour(stretches: [Stretch]) -> Bool {
  every i, stretch in stretches {
    stretch.steps.size > 0
      and stretch.steps.all(step => step.hour == stretch.hour)
      and (i == 0 or stretches[i - 1].hour != stretch.hour)
  }
}

// Each stop is next to the one before it.
pub spec fn is_unbroken(stops: [Stop]) -> Bool {
  every i in 1..stops.size { stops[i - 1].place.distance_to(stops[i].place) == 1 }
}

// Step i leads from stop i to stop i + 1.
pub spec fn share_an_alley(stops: [Stop], i: Int, j: Int) -> Bool {
  0 <= i < stops.size - 1
    and 0 <= j < stops.size - 1
    and ((stops[i].place == stops[j].place and stops[i + 1].place == stops[j + 1].place)
      or (stops[i].place == stops[j + 1].place and stops[i + 1].place == stops[j].place))
}

pub spec fn never_overlaps(stops: [Stop]) -> Bool {
  every i in 0..stops.size - 1, j in 0..i {
    if share_an_alley(stops, i, j) { stops[i].hour != stops[j].hour }
  }
}

// The walk doubles back at least this often, and can be drawn without hiding its own line.
pub spec fn will_do_as_key(stops: [Stop], key_double_backs: Int) -> Bool {
  times_doubled_back(stops, stops.size - 1) >= key_double_backs and never_overlaps(stops)
}

spec fn retraces(stops: [Stop], i: Int) -> Bool {
  any j in 0..i { share_an_alley(stops, i, j) }
}

spec fn tracks_at(stops: [Stop], i: Int) -> Tracks {
  if any j in 0..i {
    share_an_alley(stops, i, j) and stops[j].hour == stops[i].hour
  } {
    return :from_same_hour
  }

  if retraces(stops, i) { :from_other_hour } else { :fresh }
}

// Of the first `steps` steps, counts those since the hour last changed that go over old ground.
spec fn retraced_in_stretch(stops: [Stop], steps: Int) -> Int {
  if not (0 < steps < stops.size) { return 0 }
  goes_on = steps > 1 and stops[steps - 2].hour == stops[steps - 1].hour
  (if goes_on { retraced_in_stretch(stops, steps - 1) } else { 0 })
    + Int(retraces(stops, steps - 1))
}

// In its first `steps` steps, a walk doubles back at each stretch's third step over old ground.
pub spec fn times_doubled_back(stops: [Stop], steps: Int) -> Int {
  if steps <= 0 { return 0 }
  is_third = retraces(stops, steps - 1) and retraced_in_stretch(stops, steps) == 3
  times_doubled_back(stops, steps - 1) + Int(is_third)
}

pub spec fn begins_with(walk: [Stop], start: [Stop]) -> Bool {
  start.size <= walk.size and every i, stop in start { walk[i] == stop }
}

// However a walk goes on, it keeps the double backs that it made at the start.
pub proof fn double_backs_stay_counted(start: [Stop], walk: [Stop], early: Int, late: Int) {
  require begins_with(walk, start), 0 <= early < start.size, early <= late
  claim times_doubled_back(start, early) <= times_doubled_back(walk, late)

  if late > early {
    double_backs_stay_counted(start, walk, early, late - 1)
  } else {
    counts_agree(start, walk, early)
  }
}

proof fn counts_agree(start: [Stop], walk: [Stop], steps: Int) {
  require begins_with(walk, start), 0 <= steps < start.size
  claim retraced_in_stretch(start, steps) == retraced_in_stretch(walk, steps)
  claim times_doubled_back(start, steps) == times_doubled_back(walk, steps)

  if steps > 0 { counts_agree(start, walk, steps - 1) }
}
