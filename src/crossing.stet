// Finds where a loop crosses itself. Coming too near itself counts, and so does doubling back.
part proofs/crossing

import json { Json }
import ./arc { Arc }
import ./leg { Leg }
import ./plane { Point, grains_per_thousandth, offset, start }

// How near a loop may come to itself, which is 0.01 of the survey's unit. Rounded sines move a gap
// by less than 0.001 in the longest loop, so they can't hide a touch.
const clearance = i128(10 * grains_per_thousandth)

// Two legs that meet where they shouldn't. Legs are numbered from 1.
pub data Crossing is Json { leg: Int, other_leg: Int }

// A leg as it lies on the ground.
pub data Line { from: Point, to: Point }

// A Point with no limit on its size, for claims.
pub spec data Spot { north: Int, east: Int }

spec fn spot(point: Point) -> Spot { Spot { north: point.north, east: point.east } }

// Where the loop is after `count` legs. One that closes ends exactly at its start.
pub spec fn corner(legs: [Leg], count: Int, closes: Bool) -> Spot {
  if count <= 0 or count > legs.size or (closes and count == legs.size) {
    return Spot { north: 0, east: 0 }
  }

  walked = legs[..count]
  Spot { north: walked.sum(leg => offset(leg).north), east: walked.sum(leg => offset(leg).east) }
}

// How far along each of two lines to go, as a fraction of its length.
spec data Fractions { first: Int, second: Int, whole: Int }

// Whether going that far from a toward b, and from c toward d, leads to the same point.
spec fn meet_at(a: Spot, b: Spot, c: Spot, d: Spot, far: Fractions) -> Bool {
  Fractions { first, second, whole } = far
  whole > 0
    and 0 <= first <= whole
    and 0 <= second <= whole
    and a.north * whole + (b.north - a.north) * first
      == c.north * whole + (d.north - c.north) * second
    and a.east * whole + (b.east - a.east) * first == c.east * whole + (d.east - c.east) * second
}

// Whether the line from a to b has no point in common with the one from c to d.
spec fn are_apart(a: Spot, b: Spot, c: Spot, d: Spot) -> Bool {
  opaque
  every far: Fractions { not meet_at(a, b, c, d, far) }
}

// How far along one line to go.
spec data Fraction { part: Int, whole: Int }

// Whether going that far from a toward b leads to less than 0.01 from p, which is 10^10 grains.
spec fn is_near_at(p: Spot, a: Spot, b: Spot, far: Fraction) -> Bool {
  north = (p.north - a.north) * far.whole - (b.north - a.north) * far.part
  east = (p.east - a.east) * far.whole - (b.east - a.east) * far.part
  limit = 10_000_000_000 * far.whole
  far.whole > 0 and 0 <= far.part <= far.whole and north * north + east * east < limit * limit
}

// Whether p is at least 0.01 from every point of the line from a to b.
spec fn is_clear_of(p: Spot, a: Spot, b: Spot) -> Bool {
  opaque
  every far: Fraction { not is_near_at(p, a, b, far) }
}

spec fn Line.is_apart_from(self, other: Line) -> Bool {
  are_apart(spot(@from), spot(@to), spot(other.from), spot(other.to))
}

// Whether `point` is to the left of the line (-1), in line with it (0) or to its right (1).
fn Line.side_of(self, point: Point) -> Int {
  claim result == turn(spot(@from), spot(@to), spot(point)).sign()

  Int(@to.minus(@from).cross(point.minus(@from)).sign())
}

fn Line.is_reached_by(self, other: Line) -> Bool { @side_of(other.from) * @side_of(other.to) <= 0 }

fn overlap(a: Int, b: Int, c: Int, d: Int) -> Bool {
  min(a, b) <= max(c, d) and min(c, d) <= max(a, b)
}

// Whether the two have any point in common.
fn Line.meets(self, other: Line) -> Bool {
  claim result == not @is_apart_from(other)

  proof apart_unless_straddling(spot(@from), spot(@to), spot(other.from), spot(other.to))
  proof straddling_lines_meet(spot(@from), spot(@to), spot(other.from), spot(other.to))
  overlap(@from.north, @to.north, other.from.north, other.to.north)
    and overlap(@from.east, @to.east, other.from.east, other.to.east)
    and @is_reached_by(other)
    and other.is_reached_by(self)
}

// Whether `point` is less than the clearance from any point of the line.
fn Line.is_near(self, point: Point) -> Bool {
  claim result == not is_clear_of(spot(point), spot(@from), spot(@to))

  proof nearest_point_decides(spot(point), spot(@from), spot(@to))
  (ahead, aside) = (@to.minus(@from), point.minus(@from))
  across = ahead.cross(aside)

  // Most points are far to one side, which is quick to see, as the line is no longer than this sum.
  if across.abs() > clearance * (ahead.north.abs() + ahead.east.abs()) { return false }

  (along, limit) = (ahead.dot(aside), clearance * clearance)
  if along <= 0 { return aside.squared_length() < limit }
  if along >= ahead.squared_length() { return point.minus(@to).squared_length() < limit }

  // The gap is `across` over the line's length. Squares are compared, so that no root is rounded.
  prove across == turn(spot(@from), spot(@to), spot(point))
  prove along == progress(spot(@from), spot(@to), spot(point))
  prove ahead.squared_length() == squared_gap(spot(@from), spot(@to))
  prove is_clear_of(spot(point), spot(@from), spot(@to))
    == (across * across >= limit * ahead.squared_length())
  square = across.mul_div(across, limit, :floor) else panic("it's at most the square of that sum")
  square < ahead.squared_length()
}

fn Line.has_end_near(self, other: Line) -> Bool { other.is_near(@from) or other.is_near(@to) }

spec fn is_drawing_of(lines: [Line], legs: [Leg], closes: Bool) -> Bool {
  lines.size == legs.size and every at, line in lines {
    spot(line.from) == corner(legs, at, closes) and spot(line.to) == corner(legs, at + 1, closes)
  }
}

// A loop that's within tolerance is taken to end exactly at its start. Otherwise another leg could
// slip through the small gap there, and a figure of eight would pass.
pub fn lines_of(legs: [Leg], closes: Bool) -> List<Line> {
  claim is_drawing_of(result, legs, closes)

  var lines = List<Line>(), from = start
  for at, leg in legs {
    invariant lines.size == at and spot(from) == corner(legs, at, closes)

    to = if closes and at == legs.size - 1 { start } else { from.plus(offset(leg)) }
    lines.push(Line { from, to })
    from = to
  }

  lines
}

// A corner of a loop that has been drawn always fits in a Point.
spec fn point_at(place: Spot) -> Point {
  (low, high) = (Int.min_value(), Int.max_value())
  fits = low <= place.north <= high and low <= place.east <= high
  if fits { Point { north: place.north, east: place.east } } else { start }
}

spec fn drawn_arc(legs: [Leg], closes: Bool, at: Int) -> Arc {
  opaque
  (from, to) = (corner(legs, at, closes), corner(legs, at + 1, closes))
  Arc(point_at(from), point_at(to), legs.get(at)?.curve)
}

spec fn are_arcs_of(arcs: [Arc], legs: [Leg], closes: Bool) -> Bool {
  arcs.size == legs.size
    and every at in 0..arcs.size { identical(arcs[at], drawn_arc(legs, closes, at)) }
}

// Each leg as it's drawn between its corners, for the pairs that have a curve.
fn arcs_of(legs: [Leg], closes: Bool, lines: [Line]) -> List<Arc> {
  proved require is_drawing_of(lines, legs, closes)
  claim are_arcs_of(result, legs, closes)

  List.filled_by(legs.size, at => Arc(lines[at].from, lines[at].to, legs[at].curve))
}

spec fn are_straight(a: Leg, b: Leg) -> Bool { a.curve is none and b.curve is none }

// Whether leg i and the later leg j keep clear of each other. They're counted from 0.
spec fn keep_clear(legs: [Leg], closes: Bool, i: Int, j: Int) -> Bool {
  if not (0 <= i < j < legs.size) { return true }

  (a, b) = (corner(legs, i, closes), corner(legs, i + 1, closes))
  (c, d) = (corner(legs, j, closes), corner(legs, j + 1, closes))
  (are_consecutive, are_first_and_last) = (j == i + 1, j > 1 and i == 0 and j == legs.size - 1)
  if are_first_and_last and not closes { return true }

  // The functions for arcs work in floats, and are only tested.
  if not are_straight(legs[i], legs[j]) {
    (early, late) = (drawn_arc(legs, closes, i), drawn_arc(legs, closes, j))
    if are_consecutive { return not arc.neighbors_cross(early, late) }
    if are_first_and_last { return not arc.neighbors_cross(late, early) }
    return not arc.come_near(early, late)
  }

  // The corner that neighbors share doesn't count.
  (are_consecutive or (is_clear_of(b, c, d) and is_clear_of(c, a, b)))
    and (are_first_and_last or (is_clear_of(a, c, d) and is_clear_of(d, a, b)))
    and if are_consecutive or are_first_and_last {
      not legs[i].bearing.is_opposite(legs[j].bearing)
    } else {
      are_apart(a, b, c, d)
    }
}

// `keep_clear` has the same cases as the code, so one slip could be in both. This checks it, by
// saying in other terms what has to be so of a loop in which `find` finds nothing.
pub proof fn clear_loop_never_touches_itself(legs: [Leg], closes: Bool) {
  require every j in 1..legs.size {
    every i in 0..j { keep_clear(legs, closes, i, j) }
  }

  // Straight legs that aren't neighbors have no point in common.
  claim every j in 2..legs.size {
    every i in 0..j - 1 {
      (i == 0 and j == legs.size - 1)
        or not are_straight(legs[i], legs[j])
        or are_apart(
          corner(legs, i, closes),
          corner(legs, i + 1, closes),
          corner(legs, j, closes),
          corner(legs, j + 1, closes),
        )
    }
  }

  // In a loop that closes, each corner that has a straight leg is also clear of the other straight
  // legs, apart from the two that meet there.
  claim if closes {
    every at in 0..legs.size {
      every i in 0..legs.size {
        at == i
          or at == i + 1
          or (at == 0 and i == legs.size - 1)
          or not (are_straight(legs[i], legs[at])
            or are_straight(legs[i], legs[if at == 0 { legs.size - 1 } else { at - 1 }]))
          or is_clear_of(corner(legs, at, true), corner(legs, i, true), corner(legs, i + 1, true))
      }
    }
  }

  // And no straight leg runs back along a straight one before it, which for the first is the last.
  claim every j in 1..legs.size {
    not (are_straight(legs[j - 1], legs[j]) and legs[j - 1].bearing.is_opposite(legs[j].bearing))
  }

  claim if closes and legs.size > 1 and are_straight(legs[0], legs[legs.size - 1]) {
    not legs[0].bearing.is_opposite(legs[legs.size - 1].bearing)
  }
}

// A neighbor that runs back along the other is found by its bearing too, since closing the loop
// turns its last line a little.
fn clash(legs: [Leg], closes: Bool, lines: [Line], i: Int, j: Int) -> Bool {
  proved require 0 <= i < j < legs.size and is_drawing_of(lines, legs, closes)
  proved require are_straight(legs[i], legs[j])
  claim result == not keep_clear(legs, closes, i, j)

  (early, late) = (lines[i], lines[j])
  if j == i + 1 {
    legs[i].bearing.is_opposite(legs[j].bearing)
      or late.is_near(early.from)
      or early.is_near(late.to)
  } else if i == 0 and j == lines.size - 1 {
    closes
      and (legs[i].bearing.is_opposite(legs[j].bearing)
        or late.is_near(early.to)
        or early.is_near(late.from))
  } else {
    early.meets(late) or early.has_end_near(late) or late.has_end_near(early)
  }
}

// The same, for a pair that has a curve.
fn arcs_clash(legs: [Leg], closes: Bool, arcs: [Arc], i: Int, j: Int) -> Bool {
  proved require 0 <= i < j < legs.size and are_arcs_of(arcs, legs, closes)
  proved require not are_straight(legs[i], legs[j])
  claim result == not keep_clear(legs, closes, i, j)

  if j == i + 1 {
    arc.neighbors_cross(arcs[i], arcs[j])
  } else if i == 0 and j == arcs.size - 1 {
    closes and arc.neighbors_cross(arcs[j], arcs[i])
  } else {
    arc.come_near(arcs[i], arcs[j])
  }
}

// Returns the first crossing that the crew would have walked into.
pub fn find(legs: [Leg], closes: Bool) -> Crossing? {
  // One is found just when some two legs don't keep clear, and no earlier pair is passed over.
  claim (result is none) == every j in 1..legs.size {
    every i in 0..j { keep_clear(legs, closes, i, j) }
  }

  claim if result is some(found) {
    (early, late) = (found.leg - 1, found.other_leg - 1)
    0 <= early < late < legs.size
      and not keep_clear(legs, closes, early, late)
      and every i in 0..early { keep_clear(legs, closes, i, late) }
      and every j in 1..late {
        every i in 0..j { keep_clear(legs, closes, i, j) }
      }
  }

  lines = lines_of(legs, closes)
  arcs = arcs_of(legs, closes, lines)
  for j in 1..lines.size {
    for i in 0..j {
      is_crossing = if legs[i].curve is none and legs[j].curve is none {
        clash(legs, closes, lines, i, j)
      } else {
        arcs_clash(legs, closes, arcs, i, j)
      }

      if is_crossing { return Crossing { leg: i + 1, other_leg: j + 1 } }
    }
  }

  none
}
