// How near two legs come to each other, when one or both are curved.
//
// This works in floats, in the survey's unit. A flat curve's center may be much too far away for a
// float to place well, so nothing here uses one. An arc is known by its middle and its curvature,
// and a straight leg is an arc that has none.
import ./leg { Curve }
import ./plane { Point, grains_per_unit }

// The clearance is 0.01. A float's error mustn't fail a gap of exactly that.
const least_gap = 0.01 - 1e-8

// Neighbors that meet again around a thinner sliver than this do so only by rounding.
const least_sliver = 0.001

// A position, or the way from one to another.
data Place { north: F64, east: F64 }

fn place_of(point: Point) -> Place {
  unit = F64(grains_per_unit)
  Place { north: F64(point.north) / unit, east: F64(point.east) / unit }
}

// Where it leads to go `along` in the direction `ahead`, and then `aside` to the right.
fn Place.moved(self, ahead: Place, along: F64, aside: F64) -> Place {
  Place {
    north: @north + ahead.north * along - ahead.east * aside,
    east: @east + ahead.east * along + ahead.north * aside,
  }
}

fn Place.minus(self, other: Place) -> Place {
  Place { north: @north - other.north, east: @east - other.east }
}

// How far this way leads in the direction `ahead`, and how far to the right of it.
fn Place.seen_facing(self, ahead: Place) -> (F64, F64) {
  (ahead.north * @north + ahead.east * @east, ahead.north * @east - ahead.east * @north)
}

fn length(x: F64, y: F64) -> F64 { (x * x + y * y).sqrt() }

pub type Arc {
  from: Place,
  to: Place,
  middle: Place,
  ahead: Place,    // The direction at the middle, which is the chord's.
  curvature: F64,  // One over the radius, and below 0 for a turn to the left.
  half_chord: F64,
  sine: F64,  // Of the turn from the middle to the end.
  cosine: F64,
}

// The arc with the curve's angle between two corners, or the straight line if there's no curve.
pub fn Arc.new(from_corner: Point, to_corner: Point, curve: Curve?) -> Arc {
  half =
    curve.map(it => if it.turn is :right { it.angle() / 2.0 } else { -it.angle() / 2.0 }) else 0.0
  (from, to) = (place_of(from_corner), place_of(to_corner))
  way = to.minus(from)
  chord = length(way.north, way.east)

  // A last leg is drawn as a point if the one before it ends at the start.
  (ahead, curvature) = if chord == 0.0 {
    (Place { north: 1.0, east: 0.0 }, 0.0)
  } else {
    (Place { north: way.north / chord, east: way.east / chord }, 2.0 * half.sin() / chord)
  }

  half_chord = chord / 2.0
  middle = from.moved(ahead, half_chord, -half_chord * (half / 2.0).tan())
  Arc { from, to, middle, ahead, curvature, half_chord, sine: half.sin(), cosine: half.cos() }
}

// The points of an arc are numbered by their mark, which is 2 × radius × tan(a / 2) at an angle a
// past the middle. That needs no trigonometry, and on a straight leg it's just the distance. Marks
// run from minus this at the start, to this at the end.
fn Arc.last_mark(self) -> F64 { 2.0 * @half_chord / (1.0 + @cosine) }

fn Arc.has_mark(self, mark: F64) -> Bool { mark.abs() <= @last_mark() }

fn Arc.at(self, mark: F64) -> Place {
  slope = @curvature * mark / 2.0
  along = mark / (1.0 + slope * slope)
  @middle.moved(@ahead, along, along * slope)
}

// Whether the point of the whole circle that's nearest to `place` is on the arc.
fn Arc.is_abreast_of(self, place: Place) -> Bool {
  (along, aside) = place.minus(@middle).seen_facing(@ahead)
  along.abs() * @cosine + aside * @sine <= @half_chord
}

// The power of a point with respect to the circle, over the diameter. That's 0 on the circle, and
// close to the distance from it nearby. The point is given from the middle.
fn Arc.power(self, along: F64, aside: F64) -> F64 {
  @curvature * (along * along + aside * aside) / 2.0 - aside
}

// How far `place` is from the nearest point of the arc.
fn Arc.gap_to(self, place: Place) -> F64 {
  (along, aside) = place.minus(@middle).seen_facing(@ahead)
  if not @is_abreast_of(place) {
    way = place.minus(if along < 0.0 { @from } else { @to })
    return length(way.north, way.east)
  }

  radii_from_center = length(@curvature * along, 1.0 - @curvature * aside)
  2.0 * @power(along, aside).abs() / (1.0 + radii_from_center)
}

fn Arc.is_near(self, place: Place) -> Bool { @gap_to(place) < least_gap }

// The marks where one circle meets another, and where it's nearest to or farthest from the other's
// center. One that doesn't exist is infinite or not a number, so no arc has it.
data Encounter { meetings: [F64; 2], extremes: [F64; 2] }

// At mark m, the power for `other` is level + (slope × m + bend × m² / 2) / (1 + spread × m²).
// This arc has to be the sharper of the two, or a small circle that's far along it would be lost in
// the rounding of large squares.
fn Arc.encounter(self, other: Arc) -> Encounter {
  (along, aside) = @middle.minus(other.middle).seen_facing(other.ahead)
  (cosine, sine) = @ahead.seen_facing(other.ahead)
  (rise_along, rise_aside) = (other.curvature * along, other.curvature * aside - 1.0)

  level = other.power(along, aside)
  slope = rise_along * cosine + rise_aside * sine
  bend = other.curvature + @curvature * (rise_aside * cosine - rise_along * sine)
  spread = @curvature * @curvature / 4.0
  Encounter {
    meetings: roots(level * spread + bend / 2.0, slope, level),
    extremes: roots(-slope * spread, bend, slope),
  }
}

// Solves a × x² + b × x + c = 0, in the form that stays accurate as `a` goes to 0.
fn roots(a: F64, b: F64, c: F64) -> [F64; 2] {
  q = -(b + (b * b - 4.0 * a * c).sqrt().copysign(b)) / 2.0
  [q / a, c / q]
}

fn Arc.is_sharper_than(self, other: Arc) -> Bool { @curvature.abs() > other.curvature.abs() }

// Whether two legs that aren't neighbors come less than 0.01 apart anywhere. They're nearest at an
// end of one, where they meet, or where they're parallel.
pub fn come_near(a: Arc, b: Arc) -> Bool {
  a.is_near(b.from)
    or a.is_near(b.to)
    or b.is_near(a.from)
    or b.is_near(a.to)
    or if a.is_sharper_than(b) { a.passes_near(b) } else { b.passes_near(a) }
}

fn Arc.passes_near(self, other: Arc) -> Bool {
  Encounter { meetings, extremes } = @encounter(other)
  [meetings[0], meetings[1], extremes[0], extremes[1]].any(
    mark => @has_mark(mark) and other.is_near(@at(mark))
  )
}

// Whether a leg crosses the next one, which starts where it ends.
pub fn neighbors_cross(first: Arc, next: Arc) -> Bool {
  if first.is_near(next.to) or next.is_near(first.from) { return true }
  if first.is_sharper_than(next) {
    first.meets_again(next, corner: first.last_mark())
  } else {
    next.meets_again(first, corner: -next.last_mark())
  }
}

// Whether the two meet beyond a sliver that counts. A sliver is widest at the extreme between its
// ends. One of the meetings is the shared corner itself, and nothing wide comes before that one.
fn Arc.meets_again(self, other: Arc, corner: F64) -> Bool {
  Encounter { meetings, extremes } = @encounter(other)
  for meeting in meetings {
    if not (@has_mark(meeting) and other.is_abreast_of(@at(meeting))) { continue }
    for widest in extremes {
      is_between = min(corner, meeting) < widest < max(corner, meeting)
      if is_between and other.gap_to(@at(widest)) >= least_sliver { return true }
    }
  }

  false
}
