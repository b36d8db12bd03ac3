// How far a loop misses its starting point, and whether that's within the firm's tolerance.
import json { Json }
import ./leg { Leg, Legs, Length, perimeter }
import ./plane { Point, end_of, grains_per_thousandth, offset, root }

// A tolerance of 10,000 lets a loop miss by one part in 10,000 of its perimeter.
pub type Tolerance = Int where 1 <= it <= 1_000_000

// Misses are shown to one more place than distances are measured.
pub type Miss = Decimal(4)

pub data Closure is Json {
  perimeter: Length,
  miss: Miss,
  north: Miss,  // How far north of its start the loop ends.
  east: Miss,
  precision: Int?,  // It misses by one part in this many. None if the miss is too small to show.
  tolerance: Tolerance,
  is_within_tolerance: Bool,
}

// The miss is at most the perimeter over the tolerance, plus a billionth of the perimeter. Both
// sides are in grains, multiplied by the tolerance, and squared.
spec fn is_small_miss(north: Int, east: Int, thousandths: Int, tolerance: Int) -> Bool {
  allowed = thousandths * (1_000_000_000 + tolerance)
  (north * north + east * east) * (tolerance * tolerance) <= allowed * allowed
}

// The miss follows the chords, and the perimeter counts the arcs.
pub spec fn closes(legs: [Leg], tolerance: Int) -> Bool {
  is_small_miss(
    legs.sum(leg => offset(leg).north),
    legs.sum(leg => offset(leg).east),
    legs.sum(leg => (leg.curve?.arc else leg.distance).units),
    tolerance,
  )
}

// Whether a loop of this perimeter may end at `end`. It compares squares, so that no root is
// rounded. Rounded sines can move the end by 0.71 billionths of the perimeter, so it allows one
// billionth more, and a miss of exactly the tolerance passes whichever way the loop faces.
pub fn is_within(end: Point, length: Length, tolerance: Tolerance) -> Bool {
  claim result == is_small_miss(end.north, end.east, length.units, tolerance)

  // A thousandth is a billion grains, so a billionth of the perimeter is a grain per thousandth.
  (grains, billionth) = (i128(length.units) * grains_per_thousandth, i128(length.units))

  // The miss may be `grains / tolerance + billionth`. This is that times the tolerance.
  allowed = grains + billionth * tolerance
  end.squared_length() <= allowed * allowed / (tolerance * tolerance)
}

fn shown(grains: Int) -> Miss {
  Miss.from_ratio(grains, 1_000 * grains_per_thousandth, :half_up) else panic("it only shrinks")
}

pub fn miss_of(end: Point) -> Miss { shown(end.length()) }

// A loop that passes only by the allowance for rounding shows its tolerance.
fn precision_of(end: Point, length: Length, tolerance: Tolerance) -> Int {
  grains = i128(length.units) * grains_per_thousandth
  ratio = root(grains * grains / end.squared_length())
  if is_within(end, length, tolerance) { max(ratio, tolerance) } else { ratio }
}

pub fn of(legs: Legs, tolerance: Tolerance) -> Closure {
  claim result.is_within_tolerance == closes(legs, tolerance)
  claim result.tolerance == tolerance
  claim if result.is_within_tolerance and result.precision is some(ratio) { ratio >= tolerance }

  (end, length) = (end_of(legs), perimeter(legs))
  miss = miss_of(end)
  Closure {
    perimeter: length,
    miss,
    north: shown(end.north),
    east: shown(end.east),
    precision: if miss == 0 { none } else { precision_of(end, length, tolerance) },
    tolerance,
    is_within_tolerance: is_within(end, length, tolerance),
  }
}
