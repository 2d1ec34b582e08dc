// The map of a town: a grid of squares, what lies between them, and where the bell towers stand.

pub const max_side = 12

pub type Side = Int where 1 <= it <= max_side
pub type Coordinate = Int where 0 <= it < max_side

// A square of the town. Row 0 is in the north, and column 0 is in the west.
pub data Place { column: Coordinate, row: Coordinate }

// North is up the page, where the rows have lower numbers.
pub table Heading | letter: Char | columns: Int | rows: Int {
  north           | 'N'          | 0            | -1
  east            | 'E'          | 1            | 0
  south           | 'S'          | 0            | 1
  west            | 'W'          | -1           | 0
}

// What lies between two squares.
pub type Way = wall | open | sun_gate | moon_gate

// A square owns the ways to its east and its south, so each way is stored once.
pub data Square { east: Way = :wall, south: Way = :wall, has_bell: Bool = false }

pub type Town {
  pub readonly side: Side,
  pub readonly entrance: Place,
  pub readonly exit: Place,
  pub readonly squares: [[Square; max_side]; max_side],
}
  claim @entrance.is_within(@side) and @exit.is_within(@side)

// Returns a town with no bells, and a wall between every two squares.
pub fn Town.new(side: Side, entrance: Place, exit: Place) -> Town {
  require entrance.is_within(side) and exit.is_within(side)

  Town { side, entrance, exit, squares: [[Square {}; max_side]; max_side] }
}

// Returns none past the edge of the largest map. In a smaller town, `Town.way` walls off the rest.
pub fn place_at(column: Int, row: Int) -> Place? {
  if not (0 <= column < max_side and 0 <= row < max_side) { return none }
  Place { column, row }
}

pub fn Place.is_within(self, side: Side) -> Bool { @column < side and @row < side }

// The number of steps between two places, if there were no walls.
pub fn Place.distance_to(self, other: Place) -> Int {
  (@column - other.column).abs() + (@row - other.row).abs()
}

pub fn Heading.leads(self, from: Place, to: Place) -> Bool {
  to.column == from.column + @columns and to.row == from.row + @rows
}

pub fn Heading.between(from: Place, to: Place) -> Heading {
  claim result.leads(from, to)

  Heading.all.first_where(heading => heading.leads(from, to)) else panic("a step is to a neighbor")
}

pub fn Heading.of_letter(letter: u8) -> Heading? {
  Heading.all.first_where(heading => heading.letter == Char(letter.upper_ascii()))
}

// Lists the squares in reading order.
pub fn Town.places(self) -> List<Place> {
  claim every place: Place { result.has(place) == place.is_within(@side) }

  places = List.filled_by(@side * @side, at => Place { column: at % @side, row: at / @side })
  prove every place: Place {
    if place.is_within(@side) { places[place.row * @side + place.column] == place }
  }

  places
}

// Lists each pair of squares that lie side by side, with the northern or western one first.
pub fn Town.borders(self) -> List<(Place, Place)> {
  // The map draws what's on this list, so it mustn't miss a wall or a gate.
  claim every from: Place, to: Place { result.has((from, to)) == is_border(@side, from, to) }

  places = @places()
  var borders = List<(Place, Place)>()
  for at, place in places {
    invariant every from: Place, to: Place {
      borders.has((from, to)) == (places[..at].has(from) and is_border(@side, from, to))
    }

    if place.column + 1 < @side {
      borders.push((place, Place { ..place, column: place.column + 1 }))
    }

    if place.row + 1 < @side { borders.push((place, Place { ..place, row: place.row + 1 })) }
  }

  borders
}

pub spec fn is_border(side: Side, from: Place, to: Place) -> Bool {
  is_east = to.row == from.row and to.column == from.column + 1
  is_south = to.column == from.column and to.row == from.row + 1
  (is_east or is_south) and to.column < side and to.row < side
}

pub fn Town.has_bell(self, place: Place) -> Bool { @squares[place.row][place.column].has_bell }

pub fn Town.add_bell(edit self, place: Place) {
  claim every other: Place {
    @has_bell(other) == (other == place or (old self).has_bell(other))
  }

  claim every a: Place, b: Place { @way(a, b) == (old self).way(a, b) }

  @squares[place.row][place.column].has_bell = true
}

pub fn Town.way(self, from: Place, to: Place) -> Way {
  // Nobody can jump a square, cut a corner or leave the town.
  claim if result != :wall {
    from.distance_to(to) == 1 and from.is_within(@side) and to.is_within(@side)
  }

  if from.distance_to(to) != 1 or not from.is_within(@side) or not to.is_within(@side) {
    return :wall
  }

  owner = @squares[min(from.row, to.row)][min(from.column, to.column)]
  if from.row == to.row { owner.east } else { owner.south }
}

// A way looks the same from both of its ends.
pub proof fn ways_have_no_direction(town: Town, a: Place, b: Place) {
  claim town.way(a, b) == town.way(b, a)
}

pub fn Town.set_way(edit self, from: Place, to: Place, way: Way) {
  require from.distance_to(to) == 1 and from.is_within(@side) and to.is_within(@side)
  claim @way(from, to) == way

  // Nothing else changes.
  claim every place: Place { @has_bell(place) == (old self).has_bell(place) }
  claim every a: Place, b: Place {
    (a, b) == (from, to) or (a, b) == (to, from) or @way(a, b) == (old self).way(a, b)
  }

  edit owner = @squares[min(from.row, to.row)][min(from.column, to.column)]
  if from.row == to.row { owner.east = way } else { owner.south = way }
}
