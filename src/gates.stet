// How a gate is named, such as "6,3,S": by a square's row and column, which count from 1, and the
// side of that square.
import ./town { Heading, Place, Town, is_border }

// The squares on either side of a gate, with the northern or western one first.
pub data Gate { from: Place, to: Place }

pub table BadName | message: LogLine {
  malformed       | "expected ROW,COLUMN,SIDE, with N, E, S or W for the side"
  outside         | "that square is outside the town"
  no_gate         | "that side of the square has no gate"
}

// A gate has a name from each of its squares. This is the one that ends in E or S.
pub fn Gate.name(self) -> Text {
  "{@from.row + 1},{@from.column + 1},{Heading.between(@from, @to).letter}"
}

pub fn find_gate(town: Town, name: Str) -> Gate {
  // No name can knock down a wall.
  claim if succeeds { town.way(result.from, result.to) is :sun_gate | :moon_gate }
  claim if succeeds { is_border(town.side, result.from, result.to) }

  (row, column, side) = read_name(name) else fail BadName.malformed
  here = square_at(town, row, column) else fail BadName.outside
  there = square_at(town, row + side.rows, column + side.columns) else fail BadName.no_gate
  if town.way(here, there) is :wall | :open { fail BadName.no_gate }
  if side is :east | :south {
    Gate { from: here, to: there }
  } else {
    Gate { from: there, to: here }
  }
}

fn read_name(name: Str) -> (Int, Int, Heading)? {
  [row, column, side] = name.split(',').list() else return none
  [letter] = side.bytes else return none
  (try row.parse_digits(10), try column.parse_digits(10), try Heading.of_letter(letter))
}

fn square_at(town: Town, row: Int, column: Int) -> Place? {
  if not (1 <= row <= town.side and 1 <= column <= town.side) { return none }
  Place { column: column - 1, row: row - 1 }
}
