// How far the exit is from each place and hour, worked out once for a town.
import ./solver { shortest_finish }
import ./town { Town }
import ./walking { Stop, every_stop, first_stop, is_finish, next_stops }

// Some finish from this stop has just this many steps, and none has fewer. None means there's none.
pub spec fn is_distance(town: Town, stop: Stop, distance: Int?) -> Bool {
  match distance {
    none => every finish: [Stop] { not is_finish(town, stop, finish) }
    some(steps) => (any finish: [Stop] {
      is_finish(town, stop, finish) and finish.size == steps + 1
    })
      and every finish: [Stop] {
        if is_finish(town, stop, finish) { finish.size > steps }
      }
  }
}

pub type Distances { pub readonly town: Town, steps: Map<Stop, Int> }
  claim every stop: Stop { is_distance(@town, stop, @steps.get(stop)) }

pub fn Distances.of(town: Town) -> Distances {
  claim result.town == town

  stops = every_stop(town)
  var steps = Map<Stop, Int>()
  for at, stop in stops {
    invariant every other: Stop {
      if stops[..at].has(other) {
        is_distance(town, other, steps.get(other))
      } else {
        not steps.has(other)
      }
    }

    if shortest_finish(town, :allowed, stop) is some(finish) { steps[stop] = finish.size - 1 }
  }

  Distances { town, steps }
}

// Returns the fewest steps that finish a walk from this stop, or none if the walker is stranded.
pub fn Distances.to_exit(self, stop: Stop) -> Int? {
  claim is_distance(@town, stop, result)

  @steps.get(stop)
}

// Returns the fewest steps that cross the town, or none if nothing does.
pub fn Distances.fewest(self) -> Int? { @to_exit(first_stop(@town)) }

// Whether a walker who has taken this many steps to a stop can still cross in the fewest.
pub fn Distances.is_on_course(self, stop: Stop, steps: Int) -> Bool {
  @to_exit(stop) is some(steps_left) and @fewest() is some(fewest) and steps <= fewest - steps_left
}

// Counts the shortest crossings, ending at either hour.
pub fn Distances.count_perfect_walks(self) -> Int {
  fewest = @fewest() else return 0
  var walks_to = Map.of_pairs([(first_stop(@town), 1)])
  for steps in 1..=fewest {
    var onward = Map<Stop, Int>()
    for from, walks in walks_to {
      for next in next_stops(@town, from) {
        if next is some(to) and @is_on_course(to, steps) { onward.get_or_insert(to, 0) += walks }
      }
    }

    walks_to = onward
  }

  walks_to.values().sum()
}
