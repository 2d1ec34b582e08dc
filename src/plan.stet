// Where things go on the map. An old town isn't built on a straight grid, so the plan bends one.
import math { tau }
import random { Rng }
import vectors { Vec2 }
import ./town { Place }

// The distance between the middles of two neighboring squares, and the width of an alley.
pub const pitch = 72.0
pub const alley_width = 40.0

// A position or an offset, with x to the east and y to the south.
pub type Point = Vec2<F64>

pub fn coordinates(point: Point) -> Text { "{point.x.to_fixed(1)},{point.y.to_fixed(1)}" }

// The middle of a square, on the straight grid.
pub fn middle(place: Place) -> Point {
  Point { x: F64(place.column) * pitch, y: F64(place.row) * pitch }
}

// An offset of length 1, from a square toward its neighbor.
pub fn unit_offset(from: Place, to: Place) -> Point {
  Point { x: F64(to.column - from.column), y: F64(to.row - from.row) }
}

// Shapes are worked out on the straight grid, and bent only as they're written.
pub type Plan { phases: [F64; 4] }

pub fn Plan.new(edit rng: Rng) -> Plan {
  Plan { phases: [rng.float() * tau, rng.float() * tau, rng.float() * tau, rng.float() * tau] }
}

// The waves are long and low, so that neighboring points move together and no alley closes up.
pub fn Plan.bend(self, point: Point) -> Point {
  Point { x, y } = point
  Point {
    x: x + 9.0 * (y / 75.0 + @phases[0]).sin() + 5.0 * ((x + y) / 95.0 + @phases[1]).sin(),
    y: y + 9.0 * (x / 85.0 + @phases[2]).sin() + 5.0 * ((x - y) / 105.0 + @phases[3]).sin(),
  }
}

// Bends these points, and lists them as an SVG attribute does.
pub fn Plan.points(self, points: [Point]) -> Text {
  points.map(point => coordinates(@bend(point))).join(" ")
}

// Like `points`, for a closed shape. Its sides are cut into short pieces so that they follow the
// bend, or a crack would open where one house meets the side of another.
pub fn Plan.polygon(self, corners: [Point]) -> Text {
  var points = List<Point>()
  for i, from in corners {
    to = corners[(i + 1) % corners.size]
    pieces = ((to - from).length() / alley_width).ceil().to_int() else panic("a side is finite")
    for piece in 0..pieces { points.push(from.mix(to, F64(piece) / F64(pieces))) }
  }

  @points(points)
}
