// Directions, kept as surveyors write them: so many degrees, minutes and seconds from north or
// south, toward east or west. Nothing here is a float, so nothing is rounded.
import ./scanner { Scanner }

// Angles, in seconds of arc.
pub const quarter_turn = 90 * 3600
pub const half_turn = 2 * quarter_turn
pub const full_turn = 4 * quarter_turn

// Seconds of arc, clockwise from north.
pub type Azimuth = Int where 0 <= it < full_turn

pub type Degrees = Int where 0 <= it <= 90
pub type Sixtieths = Int where 0 <= it < 60

pub table Pole | letter: Str {
  north        | "N"
  south        | "S"
}

pub table Side | letter: Str {
  east         | "E"
  west         | "W"
}

pub data Bearing {
  pole: Pole,
  degrees: Degrees,
  minutes: Sixtieths,
  seconds: Sixtieths,
  side: Side,
} where degrees < 90 or (minutes == 0 and seconds == 0)

// The seconds of arc between this direction and the north-south line.
pub fn Bearing.angle(self) -> Int { @degrees * 3600 + @minutes * 60 + @seconds }

// Compare directions by this, since N 90°00'00" E and S 90°00'00" E are the same one.
pub fn Bearing.azimuth(self) -> Azimuth {
  match (@pole, @side) {
    (:north, :east) => @angle()
    (:south, :east) => half_turn - @angle()
    (:south, :west) => half_turn + @angle()
    (:north, :west) => (full_turn - @angle()) % full_turn
  }
}

// So no slip in a bearing goes unnoticed. Only a due direction has a second spelling.
pub proof fn azimuths_tell_bearings_apart(a: Bearing, b: Bearing) {
  claim (a.azimuth() == b.azimuth())
    == (a.degrees == b.degrees
      and a.minutes == b.minutes
      and a.seconds == b.seconds
      and (a.pole == b.pole or a.degrees == 90)
      and (a.side == b.side or (a.degrees == 0 and a.minutes == 0 and a.seconds == 0)))
}

pub fn Bearing.of_azimuth(azimuth: Azimuth) -> Bearing {
  claim result.azimuth() == azimuth

  if azimuth <= quarter_turn {
    in_quadrant(:north, azimuth, :east)
  } else if azimuth <= half_turn {
    in_quadrant(:south, half_turn - azimuth, :east)
  } else if azimuth < half_turn + quarter_turn {
    in_quadrant(:south, azimuth - half_turn, :west)
  } else {
    in_quadrant(:north, full_turn - azimuth, :west)
  }
}

fn in_quadrant(pole: Pole, angle: Int, side: Side) -> Bearing {
  require 0 <= angle <= quarter_turn

  Bearing { pole, degrees: angle / 3600, minutes: angle / 60 % 60, seconds: angle % 60, side }
}

pub fn Bearing.is_opposite(self, other: Bearing) -> Bool {
  (@azimuth() - other.azimuth()).abs() == half_turn
}

const digits = ascii_set("0123456789")

// Reads one of an angle's three numbers, which can't have a sign or a fraction.
fn scan_part(edit scanner: Scanner) -> Int? {
  run = scanner.run_of(digits)
  if run.size <= 2 { run.to_int() } else { none }
}

// Reads N 45°30'15" E, N 45-30-15 E or North 45 degrees 30 minutes 15 seconds East. A word
// processor curls the marks, so those are taken too.
pub fn scan(edit scanner: Scanner) -> Bearing? {
  is_north = scanner.accept_any(["north", "n"])
  if not is_north and not scanner.accept_any(["south", "s"]) { return none }

  degrees = try Degrees.of(try scan_part(edit scanner))
  if not scanner.accept_any(["°", "-", "degrees", "degree"]) { return none }
  minutes = try Sixtieths.of(try scan_part(edit scanner))
  if not scanner.accept_any(["'", "’", "′", "-", "minutes", "minute"]) { return none }
  seconds = try Sixtieths.of(try scan_part(edit scanner))
  _ = scanner.accept_any([`"`, "”", "\u{2033}", "seconds", "second"])
  if degrees == 90 and (minutes > 0 or seconds > 0) { return none }

  is_east = scanner.accept_any(["east", "e"])
  if not is_east and not scanner.accept_any(["west", "w"]) { return none }

  pole: Pole = if is_north { :north } else { :south }
  Bearing { pole, degrees, minutes, seconds, side: if is_east { :east } else { :west } }
}

pub Bearing is Shown, FromText {
  misfit = "must be a bearing of at most 90 degrees, in whole seconds, such as N 45-30-15 E"

  fn text(self) -> Text {
    angle = "{@degrees.zero_pad(2)}°{@minutes.zero_pad(2)}'{@seconds.zero_pad(2)}\""
    "{@pole.letter} {angle} {@side.letter}"
  }

  fn read(text: Str) -> Bearing? {
    var scanner = Scanner(text)
    bearing = try scan(edit scanner)
    if scanner.is_done() { bearing } else { none }
  }
}
