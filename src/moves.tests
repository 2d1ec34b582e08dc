test "two or more like steps in a row get a count" {
  headings: List<Heading> = [:south, :east, :south, :south, :west, :north, :north, :north]
  expect write_moves(gather_moves(headings)) == "S E 2S W 3N"
  expect write_moves(gather_moves(List.filled(101, Heading.west))) == "99W 2W"
}

fn tidied(walk: [u8]) -> Text? { read_moves(walk).map(moves => write_moves(moves)) }

test "case, spaces, tabs, commas and full stops mean nothing" {
  expect tidied(each("N 3W S 12E", "n3ws12e", ",, N,\t3w , 1S012E\t,", ".N.3W\u{a0}S. 12E."))
    == "N 3W S 12E"
  expect tidied(each("", " ,\t")) == ""
}

test "a count is from 1 to 99, directly before its letter" {
  expect tidied("99S") == "99S"
  expect tidied(each("0S", "00S", "100S", "S2", "2 S", "2,S", "1 2S", "-2S", "+2S", "2.S")) is none
  expect tidied("18446744073709551617S") is none
}

test "any other byte is a stray" {
  for number in 0..256 {
    byte = u8(number)
    expect (read_moves(['N', byte, 'S']) is not none) == "NESWnesw123456789 \t,.".bytes.has(byte)
  }
}

test "written moves are read back" (moves: List<Move>) {
  expect read_moves(write_moves(moves)) == moves
}
