// Describes a walk: where the hour changes, and where it goes back over its own tracks.
import ./town { Place }
import ./walking { Hour, Stop }

// Stepping onto a tower and straight off it is too little to count as doubling back.
const min_retraced_steps = 3

// How a step meets the earlier ones that took its alley, in either direction.
pub type Tracks = fresh | from_other_hour | from_same_hour

// The hour is the one that the step sets out in, before any bell at its end.
pub data Step { from: Place, to: Place, hour: Hour, tracks: Tracks }

// The steps from one bell to the next, or from the entrance, or to the exit.
pub data Stretch { hour: Hour, steps: List<Step> }

pub data Route { stretches: List<Stretch> }

pub fn Route.of(stops: [Stop]) -> Route {
  // The route has the walk's own steps, in order, each in a stretch of its own hour.
  claim follows(joined(result.stretches), stops, max(stops.size - 1, 0))
  claim is_split_by_hour(result.stretches)

  var stretches = List<Stretch>(), walked = Set<(Alley, Hour)>()
  for i in 1..stops.size {
    invariant follows(joined(stretches), stops, i - 1)
    invariant is_split_by_hour(stretches)

    Stop { place: from, hour } = stops[i - 1]
    to = stops[i].place
    tracks: Tracks = if not walked.add((alley(from, to), hour)) {
      :from_same_hour
    } else if walked.has((alley(from, to), hour.other())) {
      :from_other_hour
    } else {
      :fresh
    }

    if stretches.last()?.hour != some(hour) { stretches.push(Stretch { hour, steps: [] }) }
    stretches[stretches.size - 1].steps.push(Step { from, to, hour, tracks })
  }

  Route { stretches }
}

pub fn Route.steps(self) -> List<Step> {
  claim result == joined(@stretches)

  @stretches.flat_map(stretch => stretch.steps)
}

pub fn Route.double_backs(self) -> Int { @stretches.count(stretch => stretch.doubles_back()) }

// Counts the steps that repeat an alley at the same hour. A key has no lane to draw those in.
pub fn Route.overlaps(self) -> Int {
  @stretches.sum(stretch => stretch.steps.count(step => step.tracks == :from_same_hour))
}

pub fn Stretch.retraced_steps(self) -> Int { @steps.count(step => step.tracks != :fresh) }

fn Stretch.doubles_back(self) -> Bool { @retraced_steps() >= min_retraced_steps }

// An alley is named by the sums of its ends' columns and rows, which don't depend on the direction.
type Alley = (Int, Int)

fn alley(from: Place, to: Place) -> Alley { (from.column + to.column, from.row + to.row) }

pub spec fn joined(stretches: [Stretch]) -> [Step] { stretches.flat_map(stretch => stretch.steps) }

// Whether these are the first `count` steps of the walk.
spec fn follows(steps: [Step], stops: [Stop], count: Int) -> Bool {
  steps.size == count and (count == 0 or count < stops.size) and every i, step in steps {
    step.from == stops[i].place and step.to == stops[i + 1].place and step.hour == stops[i].hour
  }
}

spec fn is_split_by_hour(stretches: [Stretch]) -> Bool {
  every i, stretch in stretches {
    stretch.steps.size > 0
      and stretch.steps.all(step => step.hour == stretch.hour)
      and (i == 0 or stretches[i - 1].hour != stretch.hour)
  }
}
