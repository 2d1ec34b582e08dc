// How far the exit is from each place and hour, worked out once for a town.
import ./solver { shortest_finish }
import ./town { Town }
import ./walking { Stop, every_stop, first_stop, next_stops }

pub type Distances { pub readonly town: Town, steps: Map<Stop, Int> }

pub fn Distances.of(town: Town) -> Distances {
  var steps = Map<Stop, Int>()
  for stop in every_stop(town) {
    if shortest_finish(town, :allowed, stop) is some(finish) { steps[stop] = finish.size - 1 }
  }

  Distances { town, steps }
}

// Returns the fewest steps that finish a walk from this stop, or none if the walker is stranded.
pub fn Distances.to_exit(self, stop: Stop) -> Int? { @steps.get(stop) }

// Counts the shortest crossings, ending at either hour. Each step of one brings the exit nearer.
pub fn Distances.count_perfect_walks(self) -> Int {
  start = first_stop(@town)
  fewest = @to_exit(start) else return 0
  var walks_to = Map.of_pairs([(start, 1)])
  for steps_left in reverse 0..fewest {
    var onward = Map<Stop, Int>()
    for from, walks in walks_to {
      for next in next_stops(@town, from) {
        if next is some(to) and @to_exit(to) == steps_left { onward.get_or_insert(to, 0) += walks }
      }
    }

    walks_to = onward
  }

  walks_to.values().sum()
}
