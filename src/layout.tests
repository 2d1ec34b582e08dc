import graph

test "every square is joined up, with the size's loops and towers" (size: TownSize, seed: Int) {
  var rng = random.new(seed)
  town = lay_out(size, edit rng)
  places = town.places()
  joined =
    graph.reachable([town.entrance], from => places.filter(to => town.way(from, to) == :open))
  expect joined.size == size.side * size.side
  expect town.borders().count(((from, to)) => town.way(from, to) == :open)
    == places.size - 1 + size.loops

  towers = places.filter(place => town.has_bell(place))
  expect towers.size == size.bells
  for tower in towers {
    expect (towers + [town.entrance, town.exit]).count(other => other.distance_to(tower) <= 1) == 1
  }
}
