// Loops for the tests to share.
import ./bearing { Bearing, full_turn }
import ./leg { Curve, Distance, Leg, Legs, Length, Turn }

// Reads a leg such as "N 45-00-00 E 100.5". A due direction may be just its letter, as in "E 20".
// A curve has its turn, radius and arc after its chord, as in "E 50 (right 50 261.8)".
pub fn leg_of(text: Str) -> Leg {
  (chord, curve) = text.cut('(')
  (direction, distance) = chord.trim().cut_last(' ')
  spelled = match direction {
    "N" => "N 0-0-0 E"
    "E" => "N 90-0-0 E"
    "S" => "S 0-0-0 W"
    "W" => "S 90-0-0 W"
    else => direction
  }

  Leg {
    bearing: Bearing.read(spelled) else panic("not a bearing"),
    distance: distance_of(distance else ""),
    curve: curve.map(words => curve_of(words.trim_suffix(")"))),
  }
}

fn distance_of(text: Str) -> Distance { Length.read(text) else panic("not a distance") }

fn curve_of(text: Str) -> Curve {
  [turn, radius, arc] = text.words().list() else panic("not a curve")
  Curve {
    turn: Turn.from_name(turn) else panic("not a turn"),
    radius: distance_of(radius),
    arc: distance_of(arc),
  }
}

pub fn loop_of(text: Str) -> Legs { text.split(',').map(part => leg_of(part)) }

pub const rectangle = "N 100, E 50, S 100, W 50"

// No two of its sides are parallel, or of the same length.
pub fn pentagon() -> Legs {
  loop_of(
    "N 26-10-00 E 285.10, S 75-25-00 E 610.45, S 15-30-00 W 720.48, N 01-42-00 W 203.00, N 53-06-00 W 647.02"
  )
}

// It misses by just 0.1 in 1,000.
pub const tie = "N 30-00-00 E 250.05, S 60-00-00 E 250, S 30-00-00 W 249.95, N 60-00-00 W 250"

// Two triangles that share a monument, which is halfway along the first leg.
pub const two_tracts =
  "S 84-00-00 E 200, N 24-00-00 W 100, S 36-00-00 W 100, N 24-00-00 W 100, S 36-00-00 W 100"

// A square of 100, with a notch this deep from its east side toward its first leg.
pub fn notch(depth: Length) -> Text {
  "N 100, E 100, S 40, W {depth}, S 20, E {depth}, S 40, W 100"
}

// A lot with one rounded corner.
pub const corner_lot = "N 100, N 45-00-00 E 35.355 (right 25 39.27), E 75, S 125, W 100"

// A street that ends in five sixths of a circle. It closes exactly if its last leg is 50.
pub fn cul_de_sac(last: Length) -> Text { "N 200, E 50 (right 50 261.8), S 200, W {last}" }

// A half circle of radius 50 that's cut into one side of a lot this deep.
pub fn bay(depth: Length) -> Text {
  "N {depth}, E 20, E 100 (left 50 157.08), E 20, S {depth}, W 140"
}

// A half turn of a road that's 10 wide. Its chords all overlap.
pub const bend = "E 200 (right 100 314.159), W 10, W 180 (left 90 282.743), W 10"

// What's cut from a street corner. Its curve runs back along both of its neighbors.
pub const scrap = "N 25, E 25, S 45-00-00 W 35.36 (left 25 39.27)"

// The same figure, facing this many seconds further clockwise.
pub fn turned(legs: [Leg], seconds: Int) -> List<Leg> {
  legs.map(leg => Leg {
    ..leg,
    bearing: Bearing.of_azimuth((leg.bearing.azimuth() + seconds) % full_turn),
  })
}

// A description of these legs, in feet.
pub fn written(legs: [Leg]) -> Text {
  courses = legs.map(leg => "thence {course_of(leg)}")
  "Beginning at an iron pin; {courses.join(" to a stake; ")} to the point of beginning."
}

fn course_of(leg: Leg) -> Text {
  chord = "{leg.bearing}, {leg.distance} feet"
  curve = leg.curve else return chord
  "along a curve to the {curve.turn.name} having a radius of {curve.radius} feet, "
    + "an arc length of {curve.arc} feet, and a chord of {chord}"
}
