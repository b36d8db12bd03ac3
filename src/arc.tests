import math { pi, tau }
import random
import ./leg { Length }

// The model goes by centers and angles, and searches along one leg for its gap from the other. Its
// positions are (north, east), and it shares no arithmetic with the code.
data Walk { start: (F64, F64), heading: F64, length: F64, curve: Curve? }

fn after(from: (F64, F64), heading: F64, distance: F64) -> (F64, F64) {
  (from.0 + distance * heading.cos(), from.1 + distance * heading.sin())
}

fn apart(a: (F64, F64), b: (F64, F64)) -> F64 { (b.0 - a.0).hypot(b.1 - a.1) }
fn toward(a: (F64, F64), b: (F64, F64)) -> F64 { (b.1 - a.1).atan2(b.0 - a.0) }

// This is below 0 for a turn to the left.
fn Walk.radius(self) -> F64? {
  @curve.map(curve => F64(curve.radius) * if curve.turn is :left { -1.0 } else { 1.0 })
}

fn Walk.center(self) -> (F64, F64)? { after(@start, @heading + pi / 2.0, try @radius()) }
fn Walk.heading_at(self, far: F64) -> F64 { @heading + far / (@radius() else F64.infinity()) }
fn Walk.end(self) -> (F64, F64) { @at(@length) }

fn Walk.at(self, far: F64) -> (F64, F64) {
  (some(center), some(radius)) = (@center(), @radius()) else return after(@start, @heading, far)
  after(center, @heading_at(far) - pi / 2.0, radius)
}

// How far to walk, going on past the end if need be, to be nearest to the spot.
fn Walk.far_to(self, spot: (F64, F64)) -> F64 {
  if (@center(), @radius()) is (some(center), some(radius)) {
    ((toward(center, spot) - toward(center, @start)) * radius).floor_mod(tau * radius.abs())
  } else {
    apart(@start, spot) * (toward(@start, spot) - @heading).cos()
  }
}

fn Walk.gap_to(self, spot: (F64, F64)) -> F64 {
  min(apart(spot, @start), apart(spot, @at(@far_to(spot).clamp(0.0, @length))))
}

// Halves each stretch that might come within 0.01 of the other leg, down to a length of 0.0002.
fn Walk.comes_near(self, other: Walk, from: F64, to: F64) -> Bool {
  (middle, reach) = ((from + to) / 2.0, (to - from) / 2.0)
  gap = other.gap_to(@at(middle))
  if gap < 0.01 { return true }
  if gap - reach >= 0.01 or reach < 1e-4 { return false }
  @comes_near(other, from, middle) or @comes_near(other, middle, to)
}

fn grains(spot: (F64, F64)) -> Point {
  Point {
    north: (spot.0 * 1e12).to_int() else panic("it's on the plane"),
    east: (spot.1 * 1e12).to_int() else panic("it's on the plane"),
  }
}

fn Walk.drawn(self) -> Arc { Arc(grains(@start), grains(@end()), @curve) }

fn any_walk(edit rng: random.Rng, start: (F64, F64), heading: F64, is_curved: Bool) -> Walk {
  size = rng.between(20, 10.pow(rng.between(2, 4)))
  arc = Length.units(rng.between(size / 10, size * 575 / 100))
  curve = Curve {
    turn: if rng.chance(0.5) { :left } else { :right },
    radius: Length.units(size),
    arc,
  }

  Walk { start, heading, length: F64(arc), curve: if is_curved { curve } else { none } }
}

fn up_to(edit rng: random.Rng, most: F64) -> F64 { (rng.float() * 2.0 - 1.0) * most }

test "two legs come near just when a search along them says so" (seed: u64) {
  var rng = random.new(seed), near = 0
  for at in 0..100 {
    a = any_walk(edit rng, (1000.0, -300.0), up_to(edit rng, pi), is_curved: at % 3 != 0)

    // The second leg goes by a point that's close to the first, and is often parallel to it there.
    far = a.length * (0.5 + up_to(edit rng, 0.7))
    by = after(a.at(far), a.heading_at(far) + pi / 2.0, up_to(edit rng, 0.03))
    heading = a.heading_at(far) + if at % 4 == 0 { up_to(edit rng, pi) } else { F64(at) * pi }
    onward = any_walk(edit rng, by, heading, is_curved: at % 3 != 1)
    back = -onward.length * (0.5 + up_to(edit rng, 0.7))
    b = Walk { ..onward, start: onward.at(back), heading: onward.heading_at(back) }

    is_near = a.comes_near(b, 0.0, a.length)
      or [a.gap_to(b.start), a.gap_to(b.end()), b.gap_to(a.start), b.gap_to(a.end())].any(
        gap => gap < 0.01
      )

    expect come_near(a.drawn(), b.drawn()) == is_near
    expect come_near(b.drawn(), a.drawn()) == is_near
    if is_near { near += 1 }
  }

  expect 10 <= near <= 90
}

// The width of the sliver between two neighbors' meetings, or none if they meet only once. The
// second meeting is the corner's mirror image in the line through their centers.
fn sliver(first: Walk, next: Walk) -> F64? {
  corner = next.start
  (center, axis) = match (first.center(), next.center()) {
    (some(one), some(other)) => (one, toward(one, other))
    (some(one), none) => (one, next.heading + pi / 2.0)
    (none, some(other)) => (other, first.heading + pi / 2.0)
    (none, none) => return none
  }

  again = after(center, 2.0 * axis - toward(center, corner), apart(center, corner))
  (on_first, on_next) = (first.far_to(again), next.far_to(again))
  if not (0.0 < on_first < first.length and 0.0 < on_next < next.length) { return none }
  apart(first.at((on_first + first.length) / 2.0), next.at(on_next / 2.0))
}

test "neighbors cross just when an end is near, or they meet again around a wide sliver" (
  seed: u64,
) {
  var rng = random.new(seed), thin = 0, wide = 0
  for at in 0..1_000 {
    first = any_walk(edit rng, (1000.0, -300.0), up_to(edit rng, pi), is_curved: at % 3 != 0)

    // The next leg runs on, runs back, runs nearly back, or goes anywhere.
    turn = [0.0, pi, pi + up_to(edit rng, 0.2), up_to(edit rng, pi)][at % 4]
    heading = first.heading_at(first.length) + turn
    next = any_walk(edit rng, first.end(), heading, is_curved: at % 3 != 1)

    found = neighbors_cross(first.drawn(), next.drawn())
    if min(first.gap_to(next.end()), next.gap_to(first.start)) < 0.01 - 1e-8 {
      expect found
    } else if sliver(first, next) is some(width) {
      expect found == (width >= 0.001)
      if found { wide += 1 } else { thin += 1 }
    } else {
      expect not found
    }
  }

  expect thin >= 10 and wide >= 10
}
