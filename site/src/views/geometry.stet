// Where things are in the picture of the town.
import ../rules/person { Person }
import ../rules/town { Spot, columns, rows }

pub const tile = 60
pub const width = columns * tile
pub const height = rows * tile

pub data Point { x: F64, y: F64 }

pub fn center(spot: Spot) -> Point {
  Point { x: F64(spot.x * tile + tile / 2), y: F64(spot.y * tile + tile / 2) }
}

pub fn Point.coordinates(self) -> Text { "{@x.to_fixed(1)} {@y.to_fixed(1)}" }

pub fn Point.translation(self) -> Text { "translate({@coordinates()})" }

// Lines that join each of these tiles to its neighbors, for a wide stroke to turn into a street or
// a river. A diagonal fills the middle of each square of four.
pub fn network(spots: [Spot]) -> Text {
  var lines = ""
  for spot in spots {
    start = "M {center(spot).coordinates()}"
    (right, below) = (spots.has(spot.moved(1, 0)), spots.has(spot.moved(0, 1)))
    lines.add("{start} h {if right { tile } else { 0 }} ")
    if below { lines.add("{start} v {tile} ") }
    if right and below and spots.has(spot.moved(1, 1)) { lines.add("{start} l {tile} {tile} ") }
  }

  lines
}

// Each person keeps to a lane of the street, so that walks which share it can all be seen.
pub table lane(person: Person) -> F64 {
  :bruno          => -8.0
  :pip            => 8.0
  :flora          => 4.0
  :otto           => -4.0
  :wanda          => 0.0
  :sam            => 12.0
  :lena or :zara  => -12.0
  :coco or :viola => 0.0
}

pub fn in_lane(person: Person, spot: Spot) -> Point {
  middle = center(spot)
  Point { x: middle.x + lane(person), y: middle.y + lane(person) }
}

// A suggested walk keeps to the other side of the street from the person's present one.
pub fn beside_lane(person: Person, spot: Spot) -> Point {
  usual = in_lane(person, spot)
  shift = if lane(person) > 0.0 { -17.0 } else { 17.0 }
  Point { x: usual.x + shift, y: usual.y + shift }
}

// The tile at a point that's given as fractions of the picture, or the nearest if it's outside.
pub fn spot_at(across: F64, down: F64) -> Spot {
  Spot {
    x: (across * F64(columns)).floor().to_int_clamped(0, columns - 1),
    y: (down * F64(rows)).floor().to_int_clamped(0, rows - 1),
  }
}
