// How a reader writes a walk, such as "S E 2S W".
import ./blanks { trim_start }
import ./town { Heading }

const max_count = 99
const digits = ascii_set("0123456789")
const separators = ascii_set(" \t,.")

// A byte keeps the moves of a very long entry small.
pub type Count = u8 where 1 <= it <= max_count

// One or more steps in the same direction.
pub data Move { count: Count, heading: Heading }

// The steps that these moves stand for.
pub spec fn spelled_out(moves: [Move]) -> [Heading] {
  moves.flat_map(move => List.filled(move.count, move.heading))
}

// Gives like steps in a row a count.
pub fn gather_moves(headings: [Heading]) -> List<Move> {
  claim spelled_out(result) == headings

  var moves = List<Move>()
  for at, heading in headings {
    invariant spelled_out(moves) == headings[..at]

    if moves.last() is some(last) and last.heading == heading and last.count < max_count {
      moves[moves.size - 1].count += 1
    } else {
      moves.push(Move { count: 1, heading })
    }
  }

  moves
}

pub fn write_moves(moves: [Move]) -> Text { moves.map(move => move.text()).join(" ") }

fn Move.text(self) -> Text {
  if @count == 1 { "{@heading.letter}" } else { "{@count}{@heading.letter}" }
}

// Returns none if the walk has a stray character, or a count that's out of range or has no letter
// directly after it.
pub fn read_moves(walk: [u8]) -> List<Move>? {
  var moves = List<Move>(), rest = trim_start(walk, separators)
  while not rest.is_empty() {
    letter_at = rest.skip(0, digits)
    count = if letter_at == 0 { 1 } else { try rest[..letter_at].parse_digits(10) }
    heading = try Heading.of_letter(try rest.get(letter_at))
    moves.push(Move { count: try Count.of(count), heading })
    rest = trim_start(rest[letter_at + 1..], separators)
  }

  moves
}
