// Positions on the ground, as whole numbers of grains. A grain is a trillionth of the survey's
// unit.
//
// Only a direction's sine and cosine are rounded, to nine places. All that follows is exact, so
// opposite legs cancel, and parallel legs stay parallel however a side is divided.
import ./bearing { Bearing, quarter_turn }
import ./leg { Leg }

pub const grains_per_thousandth = 1_000_000_000
pub const grains_per_unit = 1_000 * grains_per_thousandth

// A position relative to the loop's start, or the way from one position to another.
pub data Point { north: Int, east: Int }

pub const start = Point { north: 0, east: 0 }

pub fn Point.plus(self, other: Point) -> Point {
  Point { north: @north + other.north, east: @east + other.east }
}

pub fn Point.minus(self, other: Point) -> Point {
  Point { north: @north - other.north, east: @east - other.east }
}

pub fn Point.dot(self, other: Point) -> i128 {
  i128(@north) * other.north + i128(@east) * other.east
}

// How far `other` leads to the right of this way, times this way's length.
pub fn Point.cross(self, other: Point) -> i128 {
  i128(@north) * other.east - i128(@east) * other.north
}

pub fn Point.squared_length(self) -> i128 { @dot(self) }

pub fn Point.length(self) -> Int { root(@squared_length()) }

// The square root, rounded down. A float's could make a ratio of exactly 10,000 show as 9,999.
pub fn root(square: i128) -> Int {
  require 0 <= square < i128(1) << 124
  claim result * result <= square < (result + 1) * (result + 1)

  var low = 0, high = 1 << 62
  while high - low > 1 {
    middle = low + (high - low) / 2
    if i128(middle) * middle <= square { low = middle } else { high = middle }
  }

  low
}

fn sine(seconds: Int) -> Int {
  scaled = (F64(seconds) / 3600.0).to_radians().sin() * F64(grains_per_thousandth)
  scaled.round().to_int(0, grains_per_thousandth) else panic("an acute angle's sine is from 0 to 1")
}

// Where a thousandth of a unit in this direction leads.
pub fn direction(bearing: Bearing) -> Point {
  (along, across) = (sine(quarter_turn - bearing.angle()), sine(bearing.angle()))
  Point {
    north: if bearing.pole is :north { along } else { -along },
    east: if bearing.side is :east { across } else { -across },
  }
}

// The leg's latitude and departure.
pub fn offset(leg: Leg) -> Point {
  step = direction(leg.bearing)
  Point { north: step.north * leg.distance.units, east: step.east * leg.distance.units }
}

// Where the last leg ends.
pub fn end_of(legs: [Leg]) -> Point {
  claim result.north == legs.sum(leg => offset(leg).north)
  claim result.east == legs.sum(leg => offset(leg).east)

  var end = start
  for leg in legs { end = end.plus(offset(leg)) }
  end
}
