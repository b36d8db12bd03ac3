// Lemmas for the proof that `Line.meets` misses no two lines that have a point in common.
part of crossing

// Above 0 if p is to the right of the line from a to b, and below 0 if it's to the left.
spec fn turn(a: Spot, b: Spot, p: Spot) -> Int {
  (b.north - a.north) * (p.east - a.east) - (b.east - a.east) * (p.north - a.north)
}

spec fn are_on_one_side(a: Spot, b: Spot, c: Spot, d: Spot) -> Bool {
  (turn(a, b, c) > 0 and turn(a, b, d) > 0) or (turn(a, b, c) < 0 and turn(a, b, d) < 0)
}

// Whether each line reaches the other, and their extents overlap both ways.
spec fn straddle(a: Spot, b: Spot, c: Spot, d: Spot) -> Bool {
  min(a.north, b.north) <= max(c.north, d.north)
    and min(c.north, d.north) <= max(a.north, b.north)
    and min(a.east, b.east) <= max(c.east, d.east)
    and min(c.east, d.east) <= max(a.east, b.east)
    and not are_on_one_side(a, b, c, d)
    and not are_on_one_side(c, d, a, b)
}

proof fn apart_unless_straddling(a: Spot, b: Spot, c: Spot, d: Spot) {
  claim straddle(a, b, c, d) or are_apart(a, b, c, d)

  prove every far: Fractions {
    if meet_at(a, b, c, d, far) { straddle(a, b, c, d) }
  } by {
    Fractions { first, second, whole } = far

    // The shared point is within both lines' extents, north to south and east to west.
    extents_overlap(a.north, b.north, first, c.north, d.north, second, whole)
    extents_overlap(c.north, d.north, second, a.north, b.north, first, whole)
    extents_overlap(a.east, b.east, first, c.east, d.east, second, whole)
    extents_overlap(c.east, d.east, second, a.east, b.east, first, whole)

    // And neither line can be wholly to one side of the other.
    reaches(a, b, c, d, far)
    reaches(c, d, a, b, Fractions { first: second, second: first, whole })
  }
}

proof fn extents_overlap(a: Int, b: Int, s: Int, c: Int, d: Int, t: Int, whole: Int) {
  require whole > 0, 0 <= s <= whole, 0 <= t <= whole
  require a * whole + (b - a) * s == c * whole + (d - c) * t
  claim min(a, b) <= max(c, d)
}

proof fn reaches(a: Spot, b: Spot, c: Spot, d: Spot, far: Fractions) {
  require meet_at(a, b, c, d, far)
  claim not are_on_one_side(a, b, c, d)

  // The shared point is a weighted mean of c and d, and it's in line with a and b.
  prove turn(a, b, c) * (far.whole - far.second) + turn(a, b, d) * far.second == 0
}
