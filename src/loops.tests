// Loops for the tests to share.
import ./bearing { Bearing, full_turn }
import ./leg { Distance, Leg, Legs, Length }

// Reads a leg such as "N 45-00-00 E 100.5". A due direction may be just its letter, as in "E 20".
pub fn leg_of(text: Str) -> Leg {
  (direction, distance) = text.trim().cut_last(' ')
  spelled = match direction {
    "N" => "N 0-0-0 E"
    "E" => "N 90-0-0 E"
    "S" => "S 0-0-0 W"
    "W" => "S 90-0-0 W"
    else => direction
  }

  Leg {
    bearing: Bearing.read(spelled) else panic("not a bearing"),
    distance: Length.read(distance else "") else panic("not a distance"),
  }
}

pub fn loop_of(text: Str) -> Legs { text.split(',').map(part => leg_of(part)) }

// No two of its sides are parallel, or of the same length.
pub fn pentagon() -> Legs {
  loop_of(
    "N 26-10-00 E 285.10, S 75-25-00 E 610.45, S 15-30-00 W 720.48, N 01-42-00 W 203.00, N 53-06-00 W 647.02"
  )
}

// Two triangles that share a monument, which is halfway along the first leg.
pub const two_tracts =
  "S 84-00-00 E 200, N 24-00-00 W 100, S 36-00-00 W 100, N 24-00-00 W 100, S 36-00-00 W 100"

// A square of 100, with a notch this deep from its east side toward its first leg.
pub fn notch(depth: Length) -> Text {
  "N 100, E 100, S 40, W {depth}, S 20, E {depth}, S 40, W 100"
}

// The same figure, facing this many seconds further clockwise.
pub fn turned(legs: [Leg], seconds: Int) -> List<Leg> {
  legs.map(leg => Leg {
    ..leg,
    bearing: Bearing.of_azimuth((leg.bearing.azimuth() + seconds) % full_turn),
  })
}

// A description of these legs, in feet.
pub fn written(legs: [Leg]) -> Text {
  courses = legs.map(leg => "thence {leg.bearing}, {leg.distance} feet")
  "Beginning at an iron pin; {courses.join(" to a stake; ")} to the point of beginning."
}
