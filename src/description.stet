// Reads a boundary description, which is written in set phrases:
//
//     Beginning at an iron pin;
//     thence N 00°00'00" E, 100.00 feet to a stone;
//     thence South 45 degrees 00 minutes 00 seconds East, a distance of 141.42 feet;
//     thence along a curve to the right having a radius of 25 feet, an arc length of 39.27 feet,
//       and a chord of S 45-00-00 W, 35.355 feet;
//     thence S 90-00-00 W 100 feet to the point of beginning, containing 0.2 acres, more or less.
import ./area { AreaUnit, Figure, Places, StatedArea }
import ./bearing
import ./leg { Curve, Distance, Leg, Legs, Length, Unit, is_allowed_angle }
import ./legibility { is_hidden }
import ./monument { bearing_in, mentions }
import ./scanner { Scanner, without_commas }

pub table Problem  | advice: Literal {
  hidden_character | "it has an invisible character, or one that changes how text is shown"
  beginning        | "it must open with 'Beginning at', a monument and a semicolon"
  thence           | "it must start with 'thence'"
  bearing          | "it needs a bearing in whole seconds, such as N 45-30-15 E"
  distance         | "it needs a distance above 0 and up to 1,000,000, to at most three places"
  unit             | "its distance must be in the survey's unit"
  curve            | "a curve needs its turn, radius, arc length and chord, in the set phrases"
  angle            | "its curve must turn through at most 330 degrees"
  chord            | "its chord must be within 0.02 of what its radius and arc length give"
  monument         | "only 'to' and a monument, with no bearing or 'thence', may follow the unit"
  early_end        | "only the last course may mention the point of beginning"
  no_end           | "the last course must end with 'to the point of beginning'"
  area             | "its area must be a number above 0, to at most four places"
  area_unit        | "its area must be in square feet or acres, or for meters, square meters or hectares"
  after_area       | "only 'more or less' may follow its area"
  size             | "it must have 3 to 1,000 courses, at most 1,000,000 long in all"
}

// Courses are numbered from 1. There's no number if the problem isn't in a course.
// `bearing` has the words of a monument that were taken for one.
pub data Unreadable { problem: Problem, course: Int? = none, bearing: Text? = none }

const ending = "point of beginning"

// What a description says.
pub data Boundary { courses: Legs, area: StatedArea? }

pub fn parse(text: Str, unit: Unit) -> Boundary {
  // A reader would see "thence" in a word that has one of these inside it, and the parser wouldn't.
  if text.chars.any(c => is_hidden(c)) { fail Unreadable { problem: :hidden_character } }

  clauses = text.split(';').list()
  if not is_opening(clauses[0]) { fail Unreadable { problem: :beginning } }

  var courses = List<Leg>(), stated: StatedArea? = none
  for course in 1..clauses.size {
    var scanner = Scanner(clauses[course])
    is_last = course == clauses.size - 1
    leg = parse_course(edit scanner, unit, is_last) catch problem {
      fail Unreadable { problem, course }
    }

    courses.push(leg)
    if not is_last and not scanner.is_done() { check_monument(edit scanner, course) }
    if is_last and scanner.rest is not ("" | ".") {
      _ = scanner.accept_any([",", "."])
      if not scanner.accept("containing") { fail Unreadable { problem: :no_end, course } }
      stated = parse_area(edit scanner, unit) catch problem { fail Unreadable { problem } }
    }
  }

  Boundary { courses: Legs.of(courses) else fail Unreadable { problem: :size }, area: stated }
}

// The first monument may be tied to another by a bearing, which is no part of the boundary.
fn is_opening(clause: Str) -> Bool {
  var scanner = Scanner(clause)
  scanner.accept("beginning at") and not scanner.is_done() and not mentions(scanner.rest, "thence")
}

// It stops before any monument, or in the last course, after the point of beginning.
fn parse_course(edit scanner: Scanner, unit: Unit, is_last: Bool) -> Leg {
  if not scanner.accept("thence") { fail Problem.thence }
  curve = if scanner.accept("along a curve") { parse_curve(edit scanner, unit) } else { none }
  direction = bearing.scan(edit scanner) else fail Problem.bearing
  _ = scanner.accept(",")
  _ = scanner.accept("a distance of")
  leg = Leg { bearing: direction, distance: parse_length(edit scanner, unit), curve }
  if not leg.has_fitting_chord() { fail Problem.chord }
  if is_last and not scanner.accept("to the {ending}") { fail Problem.no_end }
  leg
}

// Reads from after "along a curve" up to the chord's bearing.
fn parse_curve(edit scanner: Scanner, unit: Unit) -> Curve {
  is_left = scanner.accept("to the left")
  if not is_left and not scanner.accept("to the right") { fail Problem.curve }
  if not scanner.accept("having a radius of") { fail Problem.curve }
  radius = parse_length(edit scanner, unit)
  if not scanner.accept("an arc length of") { fail Problem.curve }
  arc = parse_length(edit scanner, unit)
  if not scanner.accept("and a chord of") { fail Problem.curve }

  if not is_allowed_angle(radius, arc) { fail Problem.angle }
  Curve { turn: if is_left { :left } else { :right }, radius, arc }
}

// Reads a distance, its unit and any comma after them.
fn parse_length(edit scanner: Scanner, unit: Unit) -> Distance {
  distance = scan_distance(edit scanner) else fail Problem.distance
  if not scan_unit(edit scanner, unit) { fail Problem.unit }
  _ = scanner.accept(",")
  distance
}

const number_characters = ascii_set("0123456789,.")

fn scan_distance(edit scanner: Scanner) -> Distance? {
  plain = try without_commas(scanner.run_of(number_characters))
  Distance.of(try Length.read(plain))
}

fn scan_unit(edit scanner: Scanner, unit: Unit) -> Bool {
  match unit {
    :feet => scanner.accept_any(["feet", "foot"])
    :meters => scanner.accept_any(["meters", "meter", "metres", "metre"])
  }
}

// Reads from after "containing" to the end of the description.
fn parse_area(edit scanner: Scanner, unit: Unit) -> StatedArea {
  plain = without_commas(scanner.run_of(number_characters)) else fail Problem.area
  figure = Figure.read(plain) else fail Problem.area
  places = Places.of(plain.cut('.').1?.size else 0) else fail Problem.area
  if figure <= 0 { fail Problem.area }

  area_unit = scan_area_unit(edit scanner, unit) else fail Problem.area_unit
  _ = scanner.accept(",")
  _ = scanner.accept("more or less")
  _ = scanner.accept(".")
  if not scanner.is_done() { fail Problem.after_area }
  StatedArea { figure, places, unit: area_unit }
}

fn scan_area_unit(edit scanner: Scanner, unit: Unit) -> AreaUnit? {
  if scanner.accept("square") {
    if not scan_unit(edit scanner, unit) { return none }
    return if unit is :feet { :square_feet } else { :square_meters }
  }

  match unit {
    :feet => if scanner.accept_any(["acres", "acre"]) { :acres } else { none }
    :meters => if scanner.accept_any(["hectares", "hectare"]) { :hectares } else { none }
  }
}

// A monument is in the drafter's own words. A missing semicolon mustn't hide a course among them,
// where a reader would follow it and the comparison wouldn't.
fn check_monument(edit scanner: Scanner, course: Int) {
  has_monument = scanner.accept("to") and not scanner.is_done()
  words = scanner.rest
  if bearing_in(words) is some(found) {
    fail Unreadable { problem: :monument, course, bearing: found }
  }

  if not has_monument or mentions(words, "thence") {
    fail Unreadable { problem: :monument, course }
  }

  if mentions(words, ending) { fail Unreadable { problem: :early_end, course } }
}
