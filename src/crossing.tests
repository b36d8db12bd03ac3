import random
import ./bearing { Azimuth, Bearing, full_turn }
import ./leg { Length }
import ./loops {
  bay, bend, corner_lot, cul_de_sac, leg_of, loop_of, notch, pentagon, scrap, turned, two_tracts,
}

fn crossing_in(text: Str, closes: Bool = true) -> (Int, Int)? {
  find(loop_of(text), closes).map(found => (found.leg, found.other_leg))
}

test "plain loops don't cross" {
  expect find(pentagon(), true) is none
  expect crossing_in("N 30-0-0 E 10, S 30-0-0 E 10, W 10") is none
  expect crossing_in("N 20, E 10, S 10, E 10, N 10, E 10, S 20, W 30") is none  // a U
  expect crossing_in("N 5, N 5, E 10, S 10, W 10") is none                      // a divided side
  expect crossing_in("N 5, E 10, S 10, W 10, N 5") is none                      // begun midway
}

test "a bow tie crosses" {
  expect crossing_in("N 45-0-0 E 141.421, S 100, N 45-0-0 W 141.421, S 100") == (1, 3)
}

test "a loop may not touch itself" {
  expect crossing_in("N 10, E 20, N 10, W 10, S 20, W 10") == (2, 5)
  expect crossing_in("N 10, E 10, N 10, E 10, S 10, W 10, S 10, W 10") == (2, 6)  // at a corner
  expect crossing_in("N 10, E 10, S 10, W 10, N 10, E 10, S 10, W 10") == (1, 4)  // twice around
}

test "a corner on another leg is a crossing, whichever way the loop faces" {
  legs = turned(loop_of(two_tracts), each(0..360) * 3600)
  expect find(legs, true) == Crossing { leg: 1, other_leg: 3 }
}

test "a notch stops at least 0.01 short of the far side" {
  expect crossing_in(notch(99.991)) == (1, 4)
  expect crossing_in(notch(99.99)) is none
}

test "a spike or a sliver is too near itself, but a sharp corner isn't" {
  expect crossing_in("E 100, N 100, S 00-00-01 E 100, E 100, S 100, W 200, N 100") == (1, 3)
  expect crossing_in("N 00-00-01 W 100, N 00-00-01 E 100, S 200") == (1, 3)
  expect crossing_in("N 1000, E 0.291, S 00-01-00 W 1000") is none
}

test "no leg may be drawn shorter than 0.01" {
  expect crossing_in("N 100, E 50, N 0.009, E 50, S 100.009, W 100") == (2, 3)
  expect crossing_in("N 100, E 50, N 0.01, E 50, S 100.01, W 100") is none
  expect crossing_in("N 0.009, N 100, E 100, S 100.009, W 100") == (1, 2)

  // The last leg is as long as it's drawn, whatever was measured.
  expect crossing_in("N 100, E 100, S 100, W 99.991, W 0.02") == (1, 4)
  expect crossing_in("N 100, E 100, S 100, W 99.99, W 0.001") is none
}

test "a loop that misses can be too near itself, but not by its first and last legs" {
  expect crossing_in("{notch(99.991)}, S 5", closes: false) == (1, 4)
  expect crossing_in("N 100, E 100, S 50, W {each("99.995", "100", "110")}", closes: false) is none
}

test "a loop may not double back, on any bearing" {
  expect crossing_in("N 17-03-59 E 100, S 17-03-59 W 33.333, S 17-03-59 W 66.667") == (1, 2)
  expect crossing_in("N 50, N 50, S 0-0-1 E 100") == (1, 3)
  expect crossing_in("N 66-54-28 W 437.364, N 66-54-28 W 218.692, S 66-54-32 E 656.048") == (1, 3)
  expect crossing_in("E 100, N 100, W 99.99, N 10, S 110") == (3, 5)

  // Drawing these last legs to the start swings them clear, but they were measured straight back.
  expect crossing_in("E 10000, N 100, W 9999, N 1000, S 1100") == (4, 5)
  expect crossing_in("N 100, E 100, S 50, W 99.99, S 50") == (1, 5)
}

test "overshooting the start a little isn't a crossing" {
  expect crossing_in("N 100, E 100, S 99.99, W 100.01") is none
  expect crossing_in("N 300, E 400, S 300, W 400.05") is none
}

test "a figure of eight can't slip through the gap at its start" {
  eight = "N 100, E 100, S 100.015, W 200, S 100, E 100, N 99.985"
  expect crossing_in(eight, closes: false) is none
  expect crossing_in(eight) == (4, 7)

  narrower = "N 100, E 100, S 100.005, W 200, S 100, E 100, N 99.99"
  expect crossing_in(narrower, closes: each(true, false)) == (1, 4)
}

test "the largest figures don't overflow" {
  expect crossing_in("N 45-0-0 E 499999, S 45-0-0 E 2, S 45-0-1 W 499999", closes: false) is none
}

// The crossing, which has to be the same when the loop is turned by any whole number of degrees.
fn crossing_every_way(text: Str) -> (Int, Int)? {
  legs = loop_of(text)
  for degrees in 1..360 {
    expect find(turned(legs, degrees * 3600), true) == find(legs, true)
  }

  crossing_in(text)
}

test "a curve crosses by its arc" {
  expect crossing_every_way(corner_lot) is none
  expect crossing_every_way(corner_lot.replace("right", "left")) is none
  expect crossing_every_way(cul_de_sac(50)) is none
  expect crossing_every_way(cul_de_sac(50.07)) is none
  expect crossing_every_way(cul_de_sac(50).replace("right", "left")) == (1, 2)
  expect crossing_every_way(bay(50.005)) == (3, 6)
  expect crossing_every_way(bay(50.02)) is none
  expect crossing_every_way(bay(30)) == (3, 6)
}

test "nothing crosses by a chord alone" {
  expect crossing_every_way(bend) is none

  // A notch goes through the chord of a half circle, and stops short of its arc.
  expect crossing_every_way("E 100 (right 50 157.08), S 10, W 40, N 30, W 20, S 30, W 40, N 10")
    is none
}

test "a curve may run back along its neighbors, but not through them" {
  expect crossing_every_way(scrap) is none
  expect crossing_every_way(scrap.replace("25 39.27", "24 39.75")) == (1, 3)

  // These slivers are 0.0009 and 0.0011 wide.
  expect crossing_every_way(scrap.replace("25 39.27", "24.79 39.362")) is none
  expect crossing_every_way(scrap.replace("25 39.27", "24.768 39.372")) == (1, 3)
}

test "curves may share a circle, but no part of it" {
  third = "173.205 (right 100 209.44)"
  expect crossing_every_way("N {third}, S 60-0-0 E {third}, S 60-0-0 W {third}") is none
  expect crossing_every_way("N {third}, S 173.205 (left 100 209.44), E 5, S 45-0-0 W 7, N 5")
    == (1, 2)

  two_thirds = "173.205 (right 100 418.879)"
  expect crossing_every_way("N {two_thirds}, S 60-0-0 W {two_thirds}, S 60-0-0 E 173.205") == (1, 2)
}

test "a gap of exactly 0.01 from a curve passes" {
  expect crossing_in("N 100, E 100 (right 50 157.08), E 0.01, S 100, W 100.01") is none
  expect crossing_in("N 100, E 100 (right 50 157.08), E 0.009, S 100, W 100.009") == (2, 3)
}

test "a curved last leg is drawn to the start, and is no neighbor of the first if the loop misses" {
  // Its chord is drawn 0.02 longer than it was measured, which makes the bay 0.01 deeper.
  deepened = "E 20, S 50.015, W 140.02, N 50.015, E 20, E 100 (left 50 157.08)"
  expect crossing_in(deepened) == (3, 6) and crossing_in(deepened, closes: false) is none
  expect crossing_in(scrap.replace("25 39.27", "24 39.75"), closes: false) == (2, 3)

  // Here it's drawn as a point.
  expect crossing_in("N 100, E 100, S 100, W 100, W 0.02 (left 0.01 0.031)") == (1, 4)
}

test "the flattest and the sharpest curves are judged in the longest loops" {
  // This curve's center is a million units away, and it sags by 0.05.
  flat = "N 400000, E 20, E 632.456 (left 1000000 632.456), E 20"
  expect crossing_every_way("{flat}, S 0.059, W 652.456, S 399999.941, W 20") == (3, 6)
  expect crossing_every_way("{flat}, S 0.061, W 652.456, S 399999.939, W 20") is none

  // A tiny curve turns back along the first leg, and then through it by 0.0015.
  expect crossing_every_way(
    "N 499000, S 45-0-0 E 0.071 (left 0.05 0.079), E 10, S 498999.95, W 10.05"
  ) is none
  expect crossing_every_way(
    "N 499000, S 31-0-0 E 0.071 (left 0.05 0.079), E 10, S 498999.939, W 10.037"
  ) == (1, 2)
}

// The model looks for a shared point, by solving a + s (b - a) = c + t (d - c) for s and t.
fn share_a_point(a: Point, b: Point, c: Point, d: Point) -> Bool {
  (u, v, w) = (b.minus(a), d.minus(c), c.minus(a))
  whole = u.north * v.east - u.east * v.north
  if whole == 0 {
    return lies_on(a, c, d) or lies_on(b, c, d) or lies_on(c, a, b) or lies_on(d, a, b)
  }

  s = (w.north * v.east - w.east * v.north) * whole.sign()
  t = (w.north * u.east - w.east * u.north) * whole.sign()
  0 <= s <= whole.abs() and 0 <= t <= whole.abs()
}

fn lies_on(p: Point, a: Point, b: Point) -> Bool {
  (u, v) = (a.minus(p), b.minus(p))
  u.north * v.east == u.east * v.north and u.north * v.north + u.east * v.east <= 0
}

fn grid_point(n: Int) -> Point { Point { north: n % 4, east: n / 4 % 4 } }

test "every two lines on a small grid meet just when they share a point" {
  for n in 0..65_536 {
    (a, b, c, d) = (grid_point(n), grid_point(n / 16), grid_point(n / 256), grid_point(n / 4096))
    expect Line { from: a, to: b }.meets(Line { from: c, to: d }) == share_a_point(a, b, c, d)
  }
}

test "every closed walk of ten steps crosses just when it revisits a corner" {
  steps = [leg_of("N 1"), leg_of("E 1"), leg_of("S 1"), leg_of("W 1")]
  moves = [(1, 0), (0, 1), (-1, 0), (0, -1)]
  for n in 0..1 << 18 {  // The last step is always north.
    var seen = List<(Int, Int)>(), here = (0, 0)
    for at in 0..10 {
      move = moves[(n >> (2 * at)) & 3]
      here = (here.0 + move.0, here.1 + move.1)
      seen.push_unique(here)
    }

    if here != (0, 0) { continue }
    legs = List.filled_by(10, at => steps[(n >> (2 * at)) & 3])
    expect (find(legs, true) is none) == (seen.size == 10)
  }
}

// The next model works in floats, on the map, and shares nothing with the code.
data Place { north: F64, east: F64 }

fn Place.to(self, other: Place) -> Place {
  Place { north: other.north - @north, east: other.east - @east }
}

fn Place.cross(self, other: Place) -> F64 { @north * other.east - @east * other.north }

fn Place.after(self, azimuth: Int, distance: F64) -> Place {
  angle = (F64(azimuth) / 3600.0).to_radians()
  Place { north: @north + distance * angle.cos(), east: @east + distance * angle.sin() }
}

fn Place.length(self) -> F64 { @north.hypot(@east) }

// How far it is to the nearest point of the line from a to b.
fn Place.gap_to(self, a: Place, b: Place) -> F64 {
  (u, w) = (a.to(b), a.to(self))
  far = ((u.north * w.north + u.east * w.east) / u.length().powi(2)).clamp(0.0, 1.0)
  w.to(Place { north: u.north * far, east: u.east * far }).length()
}

const origin = Place { north: 0.0, east: 0.0 }

fn whole(x: F64) -> Int { x.round().to_int() else panic("it's a number") }

// What a crew would measure from one place to the other.
fn sighted(from: Place, to: Place) -> Leg {
  way = from.to(to)
  seconds = whole(way.east.atan2(way.north).to_degrees() * 3600.0)
  Leg {
    bearing: Bearing.of_azimuth(seconds.floor_mod(full_turn)),
    distance: Length.units(max(whole(way.length() * 1000.0), 1)),
  }
}

// Three to eight corners, each within 0.02 of a point of a slanted grid. So corners often come very
// near to other legs, and to the gap that the loop leaves at its start.
fn drawn_loop(edit rng: random.Rng) -> List<Leg> {
  (up, across) = (rng.below(full_turn), rng.between(20 * 3600, 160 * 3600))
  var places = List<Place>()
  for n in rng.sample(List.filled_by(16, n => n), rng.between(3, 8)) {
    on_grid = origin.after(up, F64(n % 4) * 100.0).after(up + across, F64(n / 4) * 130.0)
    places.push(on_grid.after(rng.below(full_turn), rng.float() * 0.02))
  }

  places.push(places[0].after(rng.below(full_turn), rng.float() * 0.02))
  List.filled_by(places.size - 1, at => sighted(places[at], places[at + 1]))
}

type Verdict = clear | crosses(Int, Int) | too_close_to_call

// Measures from the ends of each line to each other line, and then solves for where the two meet,
// as a fraction of the way along each.
fn plotted(legs: [Leg], closes: Bool) -> Verdict {
  var places: List<Place> = [origin]
  for at, leg in legs {
    places.push(places[at].after(leg.bearing.azimuth(), F64(leg.distance.units) / 1000.0))
  }

  if closes { places[legs.size] = origin }
  for j in 1..legs.size {
    for i in 0..j {
      (a, b, c, d) = (places[i], places[i + 1], places[j], places[j + 1])
      (is_next, is_around) = (j == i + 1, i == 0 and j == legs.size - 1)
      if is_around and not closes { continue }

      is_reversed = (legs[i].bearing.azimuth() - legs[j].bearing.azimuth()).abs() == 180 * 3600
      if is_reversed and (is_next or is_around) { return :crosses(i + 1, j + 1) }

      var gap = F64.infinity()
      if not is_next { gap = min(b.gap_to(c, d), c.gap_to(a, b)) }
      if not is_around { gap = min(gap, min(a.gap_to(c, d), d.gap_to(a, b))) }

      // The code's nine-place sines move a corner by a few millionths at most.
      if (gap - 0.01).abs() <= 1e-5 { return :too_close_to_call }
      if gap < 0.01 { return :crosses(i + 1, j + 1) }
      if is_next or is_around { continue }

      (u, v, w) = (a.to(b), c.to(d), a.to(c))
      (s, t) = (w.cross(v) / u.cross(v), w.cross(u) / u.cross(v))
      if 0.0 < s < 1.0 and 0.0 < t < 1.0 { return :crosses(i + 1, j + 1) }
    }
  }

  :clear
}

test "oblique loops with a small miss cross just where a plot of them does" (seed: u64) {
  var rng = random.new(seed), clear = 0, crossed = 0
  for _ in 0..200 {
    legs = drawn_loop(edit rng)
    for closes in [true, false] {
      found = find(legs, closes)
      match plotted(legs, closes) {
        :clear => {
          expect found is none
          clear += 1
        }
        :crosses(leg, other_leg) => {
          expect found == Crossing { leg, other_leg }
          crossed += 1
        }
        :too_close_to_call => {}
      }
    }
  }

  expect clear >= 50 and crossed >= 50 and clear + crossed >= 380
}

// Those loops never touch themselves exactly, so this one counts steps on a slanted grid.
test "a walk on any two bearings crosses just when it revisits a corner" (seed: u64) {
  var rng = random.new(seed), clear = 0
  for _ in 0..100 {
    up = rng.below(full_turn)
    azimuths = [up, up + rng.between(3600, 179 * 3600)]
    lengths = [rng.between(10_000, 500_000), rng.between(10_000, 500_000)]

    // Moves 0 and 1 go along the two bearings, and 2 and 3 undo them. It starts as a parallelogram.
    out = List.filled(rng.between(1, 3), 0) + List.filled(rng.between(1, 3), 1)
    var moves = out + out.map(move => move + 2)
    for _ in 0..rng.below(5) { moves.swap(rng.below(moves.size), rng.below(moves.size)) }

    var legs = List<Leg>(), seen = List<(Int, Int)>(), here = [0, 0]
    for move in moves {
      here[move % 2] += if move < 2 { 1 } else { -1 }
      seen.push_unique((here[0], here[1]))
      azimuth = (azimuths[move % 2] + move / 2 * 180 * 3600) % full_turn
      legs.push(Leg {
        bearing: Bearing.of_azimuth(azimuth),
        distance: Length.units(lengths[move % 2]),
      })
    }

    // The last leg is a little off, so the loop misses its start.
    last = legs[legs.size - 1]
    legs[legs.size - 1] = Leg {
      bearing: Bearing.of_azimuth(
        (last.bearing.azimuth() + rng.between(-2, 2)).floor_mod(full_turn)
      ),
      distance: last.distance + Length.units(rng.between(-5, 5)),
    }

    expect (find(legs, true) is none) == (seen.size == moves.size)
    if seen.size == moves.size { clear += 1 }
  }

  expect 0 < clear < 100
}

// On a grid of triangles, a walk can come back by other bearings than it left on. Their roundings
// don't cancel, so its touches are drawn with a gap.
test "a walk on a grid of triangles crosses just when it revisits a corner" (seed: u64) {
  var rng = random.new(seed), clear = 0
  steps = [(1, 0), (0, 1), (-1, -1)]  // each 120 degrees from the last
  for _ in 0..100 {
    // It starts as a triangle.
    side = rng.between(1, 4)
    var moves = List.filled_by(3 * side, at => at / side)
    for _ in 0..rng.below(4) { moves.swap(rng.below(moves.size), rng.below(moves.size)) }

    // Steps in the same direction make one leg, so a corner can land in the middle of it.
    length = Length.units(rng.between(20, 80 * 10.pow(rng.below(7))))
    var legs = List<Leg>(), seen = List<(Int, Int)>(), here = (0, 0)
    for at, move in moves {
      here = (here.0 + steps[move].0, here.1 + steps[move].1)
      seen.push_unique(here)
      if at > 0 and moves[at - 1] == move {
        legs[legs.size - 1].distance += length
      } else {
        legs.push(Leg { bearing: Bearing.of_azimuth(move * 120 * 3600), distance: length })
      }
    }

    expect (find(turned(legs, rng.below(full_turn)), true) is none) == (seen.size == moves.size)
    if seen.size == moves.size { clear += 1 }
  }

  expect 0 < clear < 100
}

// Two triangles on one base, whose inner sides stop short of it. The gap is 0.866 of that.
fn pinched(side: Length, short: Length) -> List<Leg> {
  inner = side - short
  loop_of(
    "E {side + inner}, N 30-0-0 W {side}, S 30-0-0 W {inner}, N 30-0-0 W {inner}, S 30-0-0 W {side}"
  )
}

test "rounding decides no gap that's 0.001 from the limit, at any size" (facing: Azimuth) {
  side: Length = each(1, 100, 166_666)
  expect find(turned(pinched(side, 0.010), facing), true) == Crossing { leg: 1, other_leg: 3 }
  expect find(turned(pinched(side, 0.013), facing), true) is none
}

// A huge triangle, with a bulb in its base that stops short of leg 9. The bulb is the last leg, and
// turns through 330 degrees, so it magnifies the rounding of all the others.
fn bulb(gap: Length) -> List<Leg> {
  triangle = "S 10, E 200000, N 30-0-0 W 330000, S 30-0-0 W 330000, E 129000"
  height = gap + 206.591
  around = "N 300, E 1000, S {300 - height}, W 200, S {height}, E 148.236, N 10"
  loop_of("{triangle}, {around}, E 51.764 (right 100 575.958)")
}

test "rounding decides no gap from a curve that's 0.004 from the limit" (facing: Azimuth) {
  expect find(turned(bulb(0.006), facing), true) == Crossing { leg: 9, other_leg: 13 }
  expect find(turned(bulb(0.014), facing), true) is none
}
