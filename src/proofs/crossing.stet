// Lemmas for the claims of `Line.meets` and `Line.is_near`, which are about every point of a line.
part of crossing

// Above 0 if p is to the right of the line from a to b, and below 0 if it's to the left.
spec fn turn(a: Spot, b: Spot, p: Spot) -> Int {
  (b.north - a.north) * (p.east - a.east) - (b.east - a.east) * (p.north - a.north)
}

spec fn are_on_one_side(a: Spot, b: Spot, c: Spot, d: Spot) -> Bool {
  (turn(a, b, c) > 0 and turn(a, b, d) > 0) or (turn(a, b, c) < 0 and turn(a, b, d) < 0)
}

// Whether each line reaches the other, and their extents overlap both ways.
spec fn straddle(a: Spot, b: Spot, c: Spot, d: Spot) -> Bool {
  min(a.north, b.north) <= max(c.north, d.north)
    and min(c.north, d.north) <= max(a.north, b.north)
    and min(a.east, b.east) <= max(c.east, d.east)
    and min(c.east, d.east) <= max(a.east, b.east)
    and not are_on_one_side(a, b, c, d)
    and not are_on_one_side(c, d, a, b)
}

proof fn apart_unless_straddling(a: Spot, b: Spot, c: Spot, d: Spot) {
  claim straddle(a, b, c, d) or are_apart(a, b, c, d)

  prove every far: Fractions {
    if meet_at(a, b, c, d, far) { straddle(a, b, c, d) }
  } by {
    Fractions { first, second, whole } = far

    // The shared point is within both lines' extents, north to south and east to west.
    extents_overlap(a.north, b.north, first, c.north, d.north, second, whole)
    extents_overlap(c.north, d.north, second, a.north, b.north, first, whole)
    extents_overlap(a.east, b.east, first, c.east, d.east, second, whole)
    extents_overlap(c.east, d.east, second, a.east, b.east, first, whole)

    // And neither line can be wholly to one side of the other.
    reaches(a, b, c, d, far)
    reaches(c, d, a, b, Fractions { first: second, second: first, whole })
  }
}

proof fn extents_overlap(a: Int, b: Int, s: Int, c: Int, d: Int, t: Int, whole: Int) {
  require whole > 0, 0 <= s <= whole, 0 <= t <= whole
  require a * whole + (b - a) * s == c * whole + (d - c) * t
  claim min(a, b) <= max(c, d)
}

proof fn reaches(a: Spot, b: Spot, c: Spot, d: Spot, far: Fractions) {
  require meet_at(a, b, c, d, far)
  claim not are_on_one_side(a, b, c, d)

  // The shared point is a weighted mean of c and d, and it's in line with a and b.
  prove turn(a, b, c) * (far.whole - far.second) + turn(a, b, d) * far.second == 0
}

proof fn straddling_lines_meet(a: Spot, b: Spot, c: Spot, d: Spot) {
  claim if straddle(a, b, c, d) { not are_apart(a, b, c, d) }

  if not straddle(a, b, c, d) { return }
  whole = turn(c, d, a) - turn(c, d, b)
  if whole > 0 {
    prove meet_at(a, b, c, d, Fractions { first: turn(c, d, a), second: -turn(a, b, c), whole })
  } else if whole < 0 {
    prove meet_at(a, b, c, d, Fractions {
      first: -turn(c, d, a),
      second: turn(a, b, c),
      whole: -whole,
    })
  } else {
    // All four ends are in line, so one of them lies on the other line.
    an_end_is_between(a, b, c, d)
    if is_between(c, a, b) {
      far = fraction_to(c, a, b)
      prove meet_at(a, b, c, d, Fractions { first: far.part, second: 0, whole: far.whole })
    } else if is_between(d, a, b) {
      far = fraction_to(d, a, b)
      prove meet_at(a, b, c, d, Fractions { first: far.part, second: far.whole, whole: far.whole })
    } else {
      far = fraction_to(a, c, d)
      prove meet_at(a, b, c, d, Fractions { first: 0, second: far.part, whole: far.whole })
    }
  }
}

spec fn is_between(p: Spot, a: Spot, b: Spot) -> Bool {
  turn(a, b, p) == 0
    and min(a.north, b.north) <= p.north <= max(a.north, b.north)
    and min(a.east, b.east) <= p.east <= max(a.east, b.east)
}

// How far from a toward b a point between them is.
spec fn fraction_to(p: Spot, a: Spot, b: Spot) -> Fraction {
  claim if is_between(p, a, b) {
    result.whole > 0
      and 0 <= result.part <= result.whole
      and (p.north - a.north) * result.whole == (b.north - a.north) * result.part
      and (p.east - a.east) * result.whole == (b.east - a.east) * result.part
  }

  if a.north != b.north {
    return Fraction { part: (p.north - a.north).abs(), whole: (b.north - a.north).abs() }
  }

  if a.east != b.east {
    return Fraction { part: (p.east - a.east).abs(), whole: (b.east - a.east).abs() }
  }

  Fraction { part: 0, whole: 1 }
}

proof fn an_end_is_between(a: Spot, b: Spot, c: Spot, d: Spot) {
  require straddle(a, b, c, d)
  require turn(a, b, c) == 0, turn(a, b, d) == 0, turn(c, d, a) == 0, turn(c, d, b) == 0
  claim is_between(c, a, b) or is_between(d, a, b) or is_between(a, c, d)

  // Their extents overlap, and a point in line is between two others if it's within one extent.
  one_extent_decides(c, a, b)
  one_extent_decides(d, a, b)
  one_extent_decides(a, c, d)
}

proof fn one_extent_decides(p: Spot, a: Spot, b: Spot) {
  require turn(a, b, p) == 0
  claim if a.north != b.north and min(a.north, b.north) <= p.north <= max(a.north, b.north) {
    is_between(p, a, b)
  }

  claim if a.east != b.east and min(a.east, b.east) <= p.east <= max(a.east, b.east) {
    is_between(p, a, b)
  }
}

// How far p is along the line from a to b, times the line's length.
spec fn progress(a: Spot, b: Spot, p: Spot) -> Int {
  (b.north - a.north) * (p.north - a.north) + (b.east - a.east) * (p.east - a.east)
}

spec fn squared_gap(a: Spot, b: Spot) -> Int { progress(a, b, b) }

// Whether p is too near the point of the line that's nearest to it: a, b or one between them.
spec fn is_near_nearest(p: Spot, a: Spot, b: Spot) -> Bool {
  if progress(a, b, p) <= 0 { return squared_gap(a, p) < clearance * clearance }
  if progress(a, b, p) >= squared_gap(a, b) { return squared_gap(b, p) < clearance * clearance }
  turn(a, b, p) * turn(a, b, p) < clearance * clearance * squared_gap(a, b)
}

proof fn nearest_point_decides(p: Spot, a: Spot, b: Spot) {
  claim is_clear_of(p, a, b) == not is_near_nearest(p, a, b)
  claim is_clear_of(p, a, b)
    or turn(a, b, p).abs() <= clearance * ((b.north - a.north).abs() + (b.east - a.east).abs())

  (along, across, length) = (progress(a, b, p), turn(a, b, p), squared_gap(a, b))
  prove along * along + across * across == length * squared_gap(a, p)
  prove squared_gap(b, p) == squared_gap(a, p) - 2 * along + length

  prove every far: Fraction {
    if is_near_at(p, a, b, far) {
      is_near_nearest(p, a, b) and across * across <= clearance * clearance * length
    }
  } by {
    least_gap(squared_gap(a, p), along, length, far.part, far.whole)
  }

  if not is_clear_of(p, a, b) {
    sum_bounds_length(across.abs(), (b.north - a.north).abs(), (b.east - a.east).abs())
  }

  nearest = if along <= 0 {
    Fraction { part: 0, whole: 1 }
  } else if along >= length {
    Fraction { part: 1, whole: 1 }
  } else {
    Fraction { part: along, whole: length }
  }

  gap_at(p, a, b, nearest)
  prove if is_near_nearest(p, a, b) { is_near_at(p, a, b, nearest) }
}

// The squared gap from p is a quadratic in how far along the line one goes.
proof fn gap_at(p: Spot, a: Spot, b: Spot, far: Fraction) {
  require far.whole > 0, 0 <= far.part <= far.whole
  claim is_near_at(p, a, b, far)
    == (squared_gap(a, p) * far.whole * far.whole
        - 2 * progress(a, b, p) * far.part * far.whole
        + squared_gap(a, b) * far.part * far.part
      < clearance * clearance * far.whole * far.whole)
}

// If that quadratic is under the limit anywhere on the line, it's so at its least. `first` is the
// gap at the line's first end, and both it and `length` are squared.
proof fn least_gap(first: Int, along: Int, length: Int, s: Int, whole: Int) {
  require whole > 0, 0 <= s <= whole, length >= 0
  require first * whole * whole - 2 * along * s * whole + length * s * s
    < clearance * clearance * whole * whole
  claim if along <= 0 { first < clearance * clearance }
  claim if along >= length { first - 2 * along + length < clearance * clearance }
  claim if length > 0 {
    length * first - along * along < clearance * clearance * length
  }

  gap = first * whole * whole - 2 * along * s * whole + length * s * s
  if along >= length {
    // This is how much `gap` exceeds the one at the far end.
    prove (whole - s) * (2 * (along - length) * whole + length * (whole - s)) >= 0
  }

  if length > 0 {
    // Completing the square leaves this over.
    prove (along * whole - length * s) * (along * whole - length * s) >= 0
    prove length * gap < length * (clearance * clearance * whole * whole)
  }
}

proof fn sum_bounds_length(across: Int, north: Int, east: Int) {
  require across >= 0, north >= 0, east >= 0
  require across * across <= clearance * clearance * (north * north + east * east)
  claim across <= clearance * (north + east)
}
