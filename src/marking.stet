// Follows a reader's walk through a town, and judges it.
import ./distances { Distances, is_distance }
import ./moves { Move, spelled_out }
import ./town { Heading, Place, Town, Way, place_at }
import ./walking {
  Stop, first_stop, is_crossing, is_finish, is_shortest_crossing, is_step, is_walk, step,
}

// Steps are numbered from 1. No town that the designer makes is known to strand a walker.
pub type Mark =
  | perfect(steps: Int)
  | too_long(steps: Int, too_many: Int, astray_at: Int)
  | blocked(at: Int, way: Way)
  | unfinished(steps_left: Int)
  | stranded

pub fn mark(distances: Distances, moves: [Move]) -> Mark {
  claim any walk: Trail {
    is_fair(distances.town, spelled_out(moves), walk.stops, result)
  }

  start = first_stop(distances.town)
  var walker = Walker { stop: start, trail: proof_only([start]) }
  for at, move in moves {
    invariant walker.is_faithful(distances) and walker.tried == spelled_out(moves[..at])

    for n in 0..move.count {
      invariant walker.tried == spelled_out(moves[..at]) + List.filled(n, move.heading)

      walker.try_step(distances, move.heading)
    }
  }

  walker.verdict(distances)
}

// Why a walker has stopped. The step through the gap is only allowed if no other follows it.
type Halt = at_gap | barred(Way)

// This keeps no list of stops, so that a long walk takes no more memory than a short one.
type Walker {
  stop: Stop,
  steps: Int = 0,
  astray_at: Int? = none,
  halt: Halt? = none,
  tried: ProofOnly<List<Heading>> = proof_only([]),
  trail: ProofOnly<List<Stop>>,
}

fn Walker.try_step(edit self, distances: Distances, heading: Heading) {
  proved require @is_faithful(distances)
  claim @is_faithful(distances) and @tried == old @tried + [heading]

  @tried = proof_only(@tried + [heading])
  if @halt == :at_gap { @halt = :barred(:wall) }
  if @halt is not none { return }

  town = distances.town
  column = @stop.place.column + heading.columns
  row = @stop.place.row + heading.rows
  if step(town, @stop, column, row) is some(next) {
    @stop = next
    @steps += 1
    @trail = proof_only(@trail + [next])
    if @astray_at is none and not distances.is_on_course(next, @steps) { @astray_at = @steps }
  } else if @stop.place == town.exit and row == town.side {
    @halt = :at_gap
  } else {
    @halt = :barred(way_toward(town, @stop.place, column, row))
  }
}

fn way_toward(town: Town, from: Place, column: Int, row: Int) -> Way {
  to = place_at(column, row) else return :wall
  town.way(from, to)
}

fn Walker.verdict(self, distances: Distances) -> Mark {
  proved require @is_faithful(distances)
  claim is_fair(distances.town, @tried, @trail, result)

  if @halt is some(:barred(way)) { return :blocked(@steps + 1, way) }
  steps_left = distances.to_exit(@stop) else return :stranded
  if steps_left > 0 { return :unfinished(steps_left) }

  astray_at = @astray_at else return :perfect(@steps)
  prove is_finish(distances.town, @trail[astray_at], @trail[astray_at..])
  fewest = distances.fewest() else panic("this walk crossed the town")
  :too_long(@steps, @steps - fewest, astray_at)
}

// An entry may stand for more stops than a real list can hold.
spec data Trail { stops: List<Stop> }

// Whether the mark is the one that the contest's rules give. `walk` is as much of the entry as can
// be walked.
spec fn is_fair(town: Town, entry: [Heading], walk: [Stop], verdict: Mark) -> Bool {
  if not is_start_of(town, entry, walk) { return false }
  taken = walk.size - 1
  last = walk[taken]
  is_whole = is_all_of(town, entry, walk)
  match verdict {
    :perfect(steps) =>
      is_whole and steps == taken and is_crossing(town, walk) and is_distance(town, walk[0], steps)
    :too_long(steps, too_many, at) => is_whole
      and steps == taken
      and is_crossing(town, walk)
      and too_many > 0
      and is_distance(town, walk[0], steps - too_many)
      and 1 <= at <= taken
      and not can_finish_in(town, walk[at], steps - too_many - at)
      and every i in 1..at { can_finish_in(town, walk[i], steps - too_many - i) }
    :blocked(at, way) =>
      not is_whole and at == taken + 1 and is_barred(town, last, entry[taken], way)
    :unfinished(steps_left) => is_whole and steps_left > 0 and is_distance(town, last, steps_left)
    :stranded => is_whole and is_distance(town, last, none)
  }
}

// The walk keeps to the rules, and its steps are the entry's first ones.
pub spec fn is_start_of(town: Town, entry: [Heading], walk: [Stop]) -> Bool {
  is_walk(town, walk)
    and walk.size <= entry.size + 1
    and every i in 1..walk.size { entry[i - 1].leads(walk[i - 1].place, walk[i].place) }
}

// The entry has no other steps, unless it's a very last one through the gap.
pub spec fn is_all_of(town: Town, entry: [Heading], walk: [Stop]) -> Bool {
  taken = walk.size - 1
  is_start_of(town, entry, walk)
    and (taken == entry.size
      or (taken == entry.size - 1 and is_gap(town, walk[taken].place, entry[taken])))
}

spec fn is_gap(town: Town, from: Place, heading: Heading) -> Bool {
  from == town.exit and from.row == town.side - 1 and heading == :south
}

spec fn can_finish_in(town: Town, from: Stop, max_steps: Int) -> Bool {
  any finish: [Stop] {
    is_finish(town, from, finish) and finish.size - 1 <= max_steps
  }
}

// No step goes that way, and `way` is what stands there. Past the edge of the map, it's a wall.
spec fn is_barred(town: Town, from: Stop, heading: Heading, way: Way) -> Bool {
  (every to: Stop {
    if heading.leads(from.place, to.place) { not is_step(town, from, to) }
  })
    and (every to: Place {
      if heading.leads(from.place, to) { way == town.way(from.place, to) }
    })
    and (way == :wall or any to: Place { heading.leads(from.place, to) })
}

// The walker has followed the steps that it was given, as far as the rules allow.
spec fn Walker.is_faithful(self, distances: Distances) -> Bool {
  town = distances.town
  is_start_of(town, @tried, @trail)
    and @trail.size == @steps + 1
    and @trail[@steps] == @stop
    and (match @halt {
      none => @steps == @tried.size
      some(:at_gap) => @steps < @tried.size and is_all_of(town, @tried, @trail)
      some(:barred(way)) =>
        not is_all_of(town, @tried, @trail) and is_barred(town, @stop, @tried[@steps], way)
    })
    and match @astray_at {
      none => every i in 1..@trail.size { distances.is_on_course(@trail[i], i) }
      some(at) => 1 <= at <= @steps
        and not distances.is_on_course(@trail[at], at)
        and every i in 1..at { distances.is_on_course(@trail[i], i) }
    }
}

// An entry is marked perfect exactly when it crosses the town by the rules in the fewest steps.
pub proof fn perfect_means_shortest(distances: Distances, moves: [Move]) {
  spec town = distances.town
  claim if mark(distances, moves) returns verdict {
    (verdict is :perfect(_)) == any walk: [Stop] {
      is_all_of(town, spelled_out(moves), walk) and is_shortest_crossing(town, walk)
    }
  }

  prove every followed: Trail, verdict: Mark, walk: [Stop] {
    if is_fair(town, spelled_out(moves), followed.stops, verdict)
        and is_all_of(town, spelled_out(moves), walk)
        and is_shortest_crossing(town, walk) {
      verdict is :perfect(_)
    }
  } by {
    shortest_is_perfect(town, spelled_out(moves), followed.stops, verdict, walk)
  }
}

proof fn shortest_is_perfect(
  town: Town,
  entry: [Heading],
  followed: [Stop],
  verdict: Mark,
  walk: [Stop],
) {
  require is_fair(town, entry, followed, verdict)
  require is_all_of(town, entry, walk) and is_shortest_crossing(town, walk)
  claim verdict is :perfect(_)

  an_entry_goes_one_way(town, entry, followed, walk, min(followed.size, walk.size) - 1)
  prove is_finish(town, walk[walk.size - 1], [walk[walk.size - 1]])
}

proof fn an_entry_goes_one_way(town: Town, entry: [Heading], a: [Stop], b: [Stop], steps: Int) {
  require is_start_of(town, entry, a) and is_start_of(town, entry, b)
  require 0 <= steps < a.size and steps < b.size
  claim a[steps] == b[steps]

  if steps > 0 { an_entry_goes_one_way(town, entry, a, b, steps - 1) }
}
