// Pins many seeds' towns, since a small change to the search may touch only a few of them. If this
// fails, a puzzle that's already in print has lost its key. Mend the code, not the fingerprint.
import codec
import cores
import sha256
import /src/designer { design }
import /src/layout { TownSize }
import /src/town { Place, Town, Way }

// Each size has its first few seeds, and the three oddest.
const pins: List<(TownSize, Int, Text)> = [
  (:small, 50, "115d50d8b35a5eba"),
  (:medium, 15, "5393d5cf37d84c6b"),
  (:large, 3, "3d8a6003fd56dc53"),
]

fn main() -> u8 {
  var exit_code: u8 = 0
  for (size, count, pinned) in pins {
    seeds = List.filled_by(count, seed => seed) + [-1, Int.min_value(), Int.max_value()]
    towns = cores.map(seeds, seed => {
      puzzle = design(seed, size) catch _ { panic("every pinned seed makes a puzzle") }
      spelled(puzzle.town)
    })

    found = codec.hex(sha256.sha256(towns.join(""))[..8])
    if found != pinned {
      Console.print("the {size} towns have changed: their fingerprint is {found}, not {pinned}")
      exit_code = 1
    }
  }

  exit_code
}

fn spelled(town: Town) -> Text {
  squares = town.places().map(place => square_letter(town, place))
  ways = town.borders().map(((from, to)) => way_letter(town.way(from, to)))
  "{squares.join("")} {ways.join("")}\n"
}

fn square_letter(town: Town, place: Place) -> Str {
  if place == town.entrance { return "A" }
  if place == town.exit { return "Z" }
  if town.has_bell(place) { "B" } else { "." }
}

table way_letter(way: Way) -> Str {
  :wall      => "#"
  :open      => "-"
  :sun_gate  => "s"
  :moon_gate => "m"
}
