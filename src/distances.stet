// How far the exit is from each place and hour, worked out once for a town.
import ./solver { shortest_finish }
import ./town { Town }
import ./walking { Stop, every_stop, first_stop, next_stops }

pub type Distances { pub readonly town: Town, steps: Map<Stop, Int> }

pub fn Distances.of(town: Town) -> Distances {
  var steps = Map<Stop, Int>()
  for stop in every_stop(town) {
    if shortest_finish(town, :allowed, stop) is some(finish) { steps[stop] = finish.size - 1 }
  }

  Distances { town, steps }
}

// Returns the fewest steps that finish a walk from this stop, or none if the walker is stranded.
pub fn Distances.to_exit(self, stop: Stop) -> Int? { @steps.get(stop) }

// Returns the fewest steps that cross the town, or none if nothing does.
pub fn Distances.fewest(self) -> Int? { @to_exit(first_stop(@town)) }

// Whether a walker who has taken this many steps to a stop can still cross in the fewest.
pub fn Distances.is_on_course(self, stop: Stop, steps: Int) -> Bool {
  @to_exit(stop) is some(steps_left) and @fewest() is some(fewest) and steps <= fewest - steps_left
}

// Counts the shortest crossings, ending at either hour.
pub fn Distances.count_perfect_walks(self) -> Int {
  fewest = @fewest() else return 0
  var walks_to = Map.of_pairs([(first_stop(@town), 1)])
  for steps in 1..=fewest {
    var onward = Map<Stop, Int>()
    for from, walks in walks_to {
      for next in next_stops(@town, from) {
        if next is some(to) and @is_on_course(to, steps) { onward.get_or_insert(to, 0) += walks }
      }
    }

    walks_to = onward
  }

  walks_to.values().sum()
}
