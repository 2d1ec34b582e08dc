// Follows a reader's walk through a town, and judges it.
import ./distances { Distances }
import ./moves { Heading, Move }
import ./town { Place, Town, Way, max_side }
import ./walking { Stop, first_stop, step }

// Steps are numbered from 1. No town that the designer makes is known to strand a walker.
pub type Mark =
  | perfect(steps: Int)
  | too_long(steps: Int, too_many: Int, astray_at: Int)
  | blocked(at: Int, way: Way)
  | unfinished(steps_left: Int)
  | stranded

pub fn mark(distances: Distances, moves: [Move]) -> Mark {
  var walker = Walker { stop: first_stop(distances.town) }
  for move in moves {
    for _ in 0..move.count { walker.try_step(distances, move.heading) }
  }

  walker.verdict(distances)
}

// Why a walker has stopped. The step through the gap is only allowed if no other follows it.
type Halt = at_gap | barred(Way)

// This keeps no list of stops, so that a long walk takes no more memory than a short one.
type Walker { stop: Stop, steps: Int = 0, astray_at: Int? = none, halt: Halt? = none }

fn Walker.try_step(edit self, distances: Distances, heading: Heading) {
  if @halt == :at_gap { @halt = :barred(:wall) }
  if @halt is not none { return }

  town = distances.town
  column = @stop.place.column + heading.columns
  row = @stop.place.row + heading.rows
  if step(town, @stop, column, row) is some(next) {
    @stop = next
    @steps += 1
    if @astray_at is none and not distances.is_on_course(next, @steps) { @astray_at = @steps }
  } else if @stop.place == town.exit and row == town.side {
    @halt = :at_gap
  } else {
    @halt = :barred(way_toward(town, @stop.place, column, row))
  }
}

fn way_toward(town: Town, from: Place, column: Int, row: Int) -> Way {
  if not (0 <= column < max_side and 0 <= row < max_side) { return :wall }
  town.way(from, Place { column, row })
}

fn Walker.verdict(self, distances: Distances) -> Mark {
  if @halt is some(:barred(way)) { return :blocked(@steps + 1, way) }
  steps_left = distances.to_exit(@stop) else return :stranded
  if steps_left > 0 { return :unfinished(steps_left) }

  astray_at = @astray_at else return :perfect(@steps)
  fewest = distances.fewest() else panic("this walk crossed the town")
  :too_long(@steps, @steps - fewest, astray_at)
}
