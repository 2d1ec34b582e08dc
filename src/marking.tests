import random
import ./moves { gather_moves, read_moves }
import ./reader { perfect_answers, steps_to_finish }
import ./sketches { scattered, sketch }
import ./walking { next_stops }

// There are two ways from the bell to the moon gate, and both take two steps.
const drawing = """
  A-B-.
    | |
  .s.-.
      m
  . .-Z
  """

fn marked(walk: Str) -> Mark {
  mark(Distances.of(sketch(drawing)), read_moves(walk) else panic("the walk can be read"))
}

test "each shortest walk is perfect" { expect marked(each("2E 2S", "E S E S")) == :perfect(4) }

test "only the very last step may go through the gap" {
  expect marked(each("2E 3S", "2E 2S S")) == :perfect(4)
  expect marked("2E 2S W E S") == :too_long(6, 2, 5)
  expect marked(each("2E 4S", "2E 3S N", "2E 2S E")) == :blocked(5, :wall)
  expect marked("2E 2S W S") == :blocked(6, :wall)
  expect marked("N") == :blocked(1, :wall)
}

test "a walk is blocked at its first forbidden step" {
  expect marked("E S W 9N") == :blocked(3, :sun_gate)
  expect marked("E W 2E 2S") == :blocked(6, :moon_gate)
}

test "any other walk is judged by where it ends, and at what hour" {
  expect marked("") == :unfinished(4)
  expect marked("2E S") == :unfinished(1)
  expect marked("E W 2E S") == :unfinished(5)
  expect marked("2E 2S W") == :unfinished(1)
  expect marked("2E S W E S") == :too_long(6, 2, 4)
}

// A slow model of the marks in README.md. It holds a walk up against the list of perfect ones.
fn marked_by_hand(town: Town, headings: [Heading]) -> Mark {
  var walk: List<Stop> = [first_stop(town)]
  for i, heading in headings {
    here = walk[i]
    if i == headings.size - 1 and heading == :south and here.place == town.exit { break }
    next = next_stops(town, here)[Int(heading)] else {
      ahead = town.places().first_where(place => heading.leads(here.place, place))
      return :blocked(i + 1, ahead.map(place => town.way(here.place, place)) else :wall)
    }

    walk.push(next)
  }

  steps = walk.size - 1
  answers = perfect_answers(town)
  if answers.has(walk) { return :perfect(steps) }
  if walk[steps].place != town.exit {
    return :unfinished(steps_to_finish(town, walk[steps]) else return :stranded)
  }

  var astray_at = 1
  while answers.any(answer => answer.starts_with(walk[..astray_at + 1])) { astray_at += 1 }
  :too_long(steps, walk.size - answers[0].size, astray_at)
}

test "matches a slow model, at each turn of a ramble" (seed: Int) {
  town = scattered(seed)
  distances = Distances.of(town)
  var rng = random.stream(seed, 1), here = first_stop(town), ramble = List<Heading>()
  for _ in 0..25 {
    for last in Heading.all {
      for headings in [ramble + [last], ramble + [last, :south]] {
        expect mark(distances, gather_moves(headings)) == marked_by_hand(town, headings)
      }
    }

    heading = Heading.all[rng.below(4)]
    here = next_stops(town, here)[Int(heading)] else continue
    ramble.push(heading)
  }
}
