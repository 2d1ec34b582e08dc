// Ways for tests to make towns.
import random
import ./town { Place, Town, Way }

pub fn at(column: Int, row: Int) -> Place { Place { column, row } }

// Reads a square town from a sketch. A square is `A` for the entrance, `Z` for the exit, `B` for a
// bell or else `.`. Between squares, `-` and `|` are open, `s` and `m` are gates, and a space is a
// wall. Rows that are left off have only walls.
pub fn sketch(drawing: Str) -> Town {
  lines = drawing.lines()
  side = (lines[0].size + 1) / 2
  var town = Town(side, find_square(lines, 'A'), find_square(lines, 'Z'))
  for place in town.places() {
    if symbol(lines, 2 * place.column, 2 * place.row) == 'B' { town.add_bell(place) }
  }

  for (from, to) in town.borders() {
    way: Way = match symbol(lines, from.column + to.column, from.row + to.row) {
      '-' | '|' => :open
      's' => :sun_gate
      'm' => :moon_gate
      else => :wall
    }

    town.set_way(from, to, way)
  }

  town
}

// A little town with its gates and bells anywhere, so it may strand a walker, or have no way
// across.
pub fn scattered(seed: Int) -> Town {
  var rng = random.new(seed)
  side = rng.between(2, 5)
  var town = Town(side, at(rng.below(side), 0), at(rng.below(side), side - 1))
  for (from, to) in town.borders() {
    town.set_way(from, to, [Way.open, :open, :wall, :sun_gate, :moon_gate][rng.below(5)])
  }

  for place in town.places() {
    if rng.chance(0.2) { town.add_bell(place) }
  }

  town
}

fn symbol(lines: [Str], x: Int, y: Int) -> u8 {
  line = lines.get(y) else ""
  line.get(x) else ' '
}

fn find_square(lines: [Str], letter: u8) -> Place {
  y = lines.find_where(line => line.bytes.has(letter)) else panic("the sketch lacks an end")
  at(lines[y].bytes.find_or_end(letter) / 2, y / 2)
}
