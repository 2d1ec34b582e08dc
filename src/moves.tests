test "two or more like steps in a row get a count" {
  headings: List<Heading> = [:south, :east, :south, :south, :west, :north, :north, :north]
  expect write_moves(gather_moves(headings)) == "S E 2S W 3N"
  expect write_moves(gather_moves(List.filled(101, Heading.west))) == "99W 2W"
}
