import ./loops { leg_of, loop_of, pentagon }

fn crossing_in(text: Str, closes: Bool = true) -> (Int, Int)? {
  find(loop_of(text), closes).map(found => (found.leg, found.other_leg))
}

test "plain loops don't cross" {
  expect find(pentagon(), true) is none
  expect crossing_in("N 30-0-0 E 10, S 30-0-0 E 10, W 10") is none
  expect crossing_in("N 20, E 10, S 10, E 10, N 10, E 10, S 20, W 30") is none  // a U
  expect crossing_in("N 5, N 5, E 10, S 10, W 10") is none                      // a divided side
  expect crossing_in("N 5, E 10, S 10, W 10, N 5") is none                      // begun midway
}

test "a bow tie crosses" {
  expect crossing_in("N 45-0-0 E 141.421, S 100, N 45-0-0 W 141.421, S 100") == (1, 3)
}

test "a loop may not touch itself" {
  expect crossing_in("N 10, E 20, N 10, W 10, S 20, W 10") == (2, 5)
  expect crossing_in("N 10, E 10, N 10, E 10, S 10, W 10, S 10, W 10") == (2, 6)  // at a corner
  expect crossing_in("N 10, E 10, S 10, W 10, N 10, E 10, S 10, W 10") == (1, 4)  // twice around
}

test "a loop may not double back, on any bearing" {
  expect crossing_in("N 17-03-59 E 100, S 17-03-59 W 33.333, S 17-03-59 W 66.667") == (1, 2)
  expect crossing_in("N 50, N 50, S 0-0-1 E 100") == (2, 3)
  expect crossing_in("E 100, N 100, W 99.99, N 10, S 110") == (4, 5)
  expect crossing_in("N 100, E 100, S 50, W 99.99, S 50") == (1, 5)
}

test "overshooting the start a little isn't a crossing" {
  expect crossing_in("N 100, E 100, S 99.99, W 100.01") is none
}

test "a figure of eight can't slip through the gap at its start" {
  eight = "N 100, E 100, S 100.005, W 200, S 100, E 100, N 99.99"
  expect crossing_in(eight, closes: false) is none
  expect crossing_in(eight) == (4, 7)
}

test "the largest figures don't overflow" {
  expect crossing_in("N 45-0-0 E 499999, S 45-0-0 E 2, S 45-0-1 W 499999", closes: false) is none
}

// The model looks for a shared point, by solving a + s (b - a) = c + t (d - c) for s and t.
fn share_a_point(a: Point, b: Point, c: Point, d: Point) -> Bool {
  (u, v, w) = (b.minus(a), d.minus(c), c.minus(a))
  whole = u.north * v.east - u.east * v.north
  if whole == 0 {
    return lies_on(a, c, d) or lies_on(b, c, d) or lies_on(c, a, b) or lies_on(d, a, b)
  }

  s = (w.north * v.east - w.east * v.north) * whole.sign()
  t = (w.north * u.east - w.east * u.north) * whole.sign()
  0 <= s <= whole.abs() and 0 <= t <= whole.abs()
}

fn lies_on(p: Point, a: Point, b: Point) -> Bool {
  (u, v) = (a.minus(p), b.minus(p))
  u.north * v.east == u.east * v.north and u.north * v.north + u.east * v.east <= 0
}

fn grid_point(n: Int) -> Point { Point { north: n % 4, east: n / 4 % 4 } }

test "every two lines on a small grid meet just when they share a point" {
  for n in 0..65_536 {
    (a, b, c, d) = (grid_point(n), grid_point(n / 16), grid_point(n / 256), grid_point(n / 4096))
    expect Line { from: a, to: b }.meets(Line { from: c, to: d }) == share_a_point(a, b, c, d)
  }
}

test "every closed walk of ten steps crosses just when it revisits a corner" {
  steps = [leg_of("N 1"), leg_of("E 1"), leg_of("S 1"), leg_of("W 1")]
  moves = [(1, 0), (0, 1), (-1, 0), (0, -1)]
  for n in 0..1 << 18 {  // The last step is always north.
    var seen = List<(Int, Int)>(), here = (0, 0)
    for at in 0..10 {
      move = moves[(n >> (2 * at)) & 3]
      here = (here.0 + move.0, here.1 + move.1)
      seen.push_unique(here)
    }

    if here != (0, 0) { continue }
    legs = List.filled_by(10, at => steps[(n >> (2 * at)) & 3])
    expect (find(legs, true) is none) == (seen.size == 10)
  }
}
