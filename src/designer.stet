// Makes a puzzle from a seed, by moving a town's gates about until its shortest walk is a long one
// that keeps doubling back. The search only proposes towns. `Puzzle.of` decides if they're sound.
import random { Rng }
import ./layout { TownSize, clear_of_towers, lay_out }
import ./puzzle { Puzzle }
import ./quality { find_easy_answer, is_good }
import ./route { Route }
import ./solver { shortest_crossing }
import ./town { Place, Town }

// Over a quarter of all layouts make a good puzzle, in every size. At that rate, not one of the
// 2^64 seeds is likely to fail this many times, so that would mean a bug.
const max_layouts = 200
const moves_per_site = 200

// At first the search accepts a move that loses up to this much score, so that it can leave a dead
// end. The allowance shrinks to nothing. It's all in whole numbers, so every machine agrees.
const first_allowance = 10

const no_crossing_score = -1_000_000

pub type NoPuzzleFound {}

pub fn design(seed: Int, size: TownSize) -> Puzzle {
  claim if succeeds { is_good(result, size) }

  // The key has more steps than the town has squares.
  claim if succeeds { result.key.size - 1 > result.town.side * result.town.side }

  var rng = random.new(seed)
  for _ in 0..max_layouts {
    town = arrange_gates(lay_out(size, edit rng), size, edit rng)
    puzzle = Puzzle.of(town, seed) catch _ { continue }
    if is_good_enough(puzzle, size) { return puzzle }
  }

  fail NoPuzzleFound {}
}

fn is_good_enough(puzzle: Puzzle, size: TownSize) -> Bool {
  Route.of(puzzle.key).will_do_as_key(size.double_backs)
    and puzzle.step_count() > puzzle.town.side * puzzle.town.side
    and find_easy_answer(puzzle) is none
}

// Scatters the gates, moves them one or two at a time, and returns the best town that it met.
fn arrange_gates(take town: Town, size: TownSize, edit rng: Rng) -> Town {
  // No gate stands beside a tower, where a reader might wonder which hour applies.
  var sites = clear_of_towers(town, :open)
  rng.shuffle(edit sites)
  for i, (from, to) in sites.first_items(2 * size.gate_pairs) {
    town.set_way(from, to, if i % 2 == 0 { :sun_gate } else { :moon_gate })
  }

  var current_score = score(town), best = town, best_score = current_score
  moves = moves_per_site * sites.size
  for moves_left in reverse 0..moves {
    // The sites that have gates are kept at the front of the list.
    gate = rng.below(2 * size.gate_pairs)
    target = rng.below(sites.size)
    swap_ways(edit town, sites[gate], sites[target])
    new_score = score(town)
    if new_score < current_score - rng.below(1 + first_allowance * moves_left / moves) {
      swap_ways(edit town, sites[gate], sites[target])
      continue
    }

    if target >= 2 * size.gate_pairs { sites.swap(gate, target) }
    current_score = new_score
    if new_score > best_score {
      best = town
      best_score = new_score
    }
  }

  best
}

fn swap_ways(edit town: Town, first: (Place, Place), second: (Place, Place)) {
  first_way = town.way(first.0, first.1)
  town.set_way(first.0, first.1, town.way(second.0, second.1))
  town.set_way(second.0, second.1, first_way)
}

// Higher is better. A stretch earns a little for each of its first few retraced steps, which leads
// the search toward a double back before it has one.
fn score(town: Town) -> Int {
  stops = shortest_crossing(town, :allowed) else return no_crossing_score
  route = Route.of(stops)
  retracing = route.stretches.sum(stretch => min(stretch.retraced_steps(), 6))
  stops.size + 2 * retracing + 10 * route.double_backs() - 12 * route.overlaps()
}
